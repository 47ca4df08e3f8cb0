// How a text or a command points at a node, which is by its label or by its path.
import scan { Scanner }
import ./names

// How far below the root a node may be.
pub const max_node_depth = 32

// A path lists the names on the way down from the root, so the root's is empty.
pub type Target = label(Text) | path(List<Text>)

pub fn Target.text(self) -> Text {
  match self {
    :label(label) => "&{label}"
    :path(steps) => "/{steps.join("/")}"
  }
}

// The target as a value gives it.
pub fn Target.reference_text(self) -> Text {
  if self is :path(_) { "&\{{@text()}}" } else { @text() }
}

// Reads a target as a command gives it, which is `&label`, `/a/path` or `&{/a/path}`.
pub fn parse_word(word: Str) -> Target? {
  if word.strip_prefix("&\{") is some(rest) { return parse_path(try rest.strip_suffix("}")) }
  if word.strip_prefix("&") is some(label) {
    return if names.is_label(label) { :label(label) } else { none }
  }

  parse_path(word)
}

// Reads the `label` or the `{/a/path}` that follows an `&`.
pub fn parse_reference(edit input: Scanner) -> Target {
  if not input.eat("\{") { return :label(names.parse_label(edit input)) }

  start = input.offset()
  path = parse_path(input.eat_until('}')) else fail input.error_at(start, "expected a path")
  input.expect_token("}")
  path
}

fn parse_path(text: Str) -> Target? {
  below_root = try text.strip_prefix("/")
  if below_root.is_empty() { return :path([]) }

  var steps = List<Text>()
  for step in below_root.split('/') {
    if not names.is_name(step) or steps.size == max_node_depth { return none }
    steps.push(step)
  }

  :path(steps)
}
