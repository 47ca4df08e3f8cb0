// Helpers that several test files share.
import ./dump
import ./tree { Tree }

// Puts text on one line, so that a test can give a small tree briefly.
pub fn flat(text: Str) -> Text { text.words().list().join(" ") }

pub fn flat_dump(live: Tree) -> Text { flat(dump.subtree(live, live.root)) }
