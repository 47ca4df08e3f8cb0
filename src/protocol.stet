// What clients ask, and the form of the replies.
import ./board { Loaded }
import ./overlay { Target }

pub type Request = load(Loaded) | unload(name: Text) | why(name: Text) | list | dump(Target)

// A reply is a status line, any further lines, and then a line with just a dot.
pub fn ok(body: Str) -> Text { "ok\n{body}.\n" }

pub fn refused(reason: Str) -> Text { "refused: {reason}\n.\n" }

pub fn trouble(reason: Str) -> Text { "error: {reason}\n.\n" }
