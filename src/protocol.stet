// What clients ask, and the form of the replies.
import ./board { Loaded }
import ./target { Target }

pub type Request =
  | load(Loaded)
  | replace(Loaded)
  | unload(name: Text)
  | why(name: Text)
  | show(name: Text)
  | list
  | dump(Target)

// The commands that are followed by an overlay's text.
pub type TextCommand = load | replace

pub fn Request.summary(self) -> Text {
  match self {
    :load(added) => "load {added.name}"
    :replace(changed) => "replace {changed.name}"
    :unload(name) => "unload {name}"
    :why(name) => "why {name}"
    :show(name) => "show {name}"
    :list => "list"
    :dump(target) => "dump {target.text()}"
  }
}

// A reply is a status line, any further lines, and then a line with just a dot.
pub fn ok(body: Str) -> Text { "ok\n{body}.\n" }

pub fn refused(reason: Str) -> Text { "refused: {reason}\n.\n" }

pub fn trouble(reason: Str) -> Text { "error: {reason}\n.\n" }
