// Helpers that several test files share.
import ./board { Loaded }
import ./dump
import ./overlay
import ./tree { Tree }

pub fn parsed(name: Str, source: Str) -> Loaded {
  Loaded { name, contents: Frozen.of(overlay.parse(source)) }
}

// Puts text on one line, so that a test can give a small tree briefly.
pub fn flat(text: Str) -> Text { text.words().list().join(" ") }

pub fn flat_dump(live: Tree) -> Text { flat(dump.subtree(live, live.root)) }
