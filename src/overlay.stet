// An overlay as it was written, in a subset of devicetree source. A base tree has the same form.
//
//     &i2c0 {
//       status = "okay";
//       temp: sensor@48 { reg = <0x48>; interrupt-parent = <&gpio0>; };
//     };
import scan { Scanner }
import ./comments
import ./names { name_bytes }
import ./target { Target, max_node_depth, parse_reference }
import ./value { Value }

pub const max_source_size = 1 << 20

pub type Overlay { pub readonly source: Text, pub readonly fragments: List<Fragment> }
  // `show` passes the text on to other people's terminals. And an editor may break a line at a
  // character where a `//` comment doesn't end, so that what looks like a node would be lost.
  claim is_safe_to_show(@source)

// What an overlay does to one node that already exists, and below it.
pub data Fragment { target: Target, block: Block }

// The labels before a node's braces, and what's between them.
pub data Block {
  labels: List<Text> = [],
  properties: List<Property> = [],
  children: List<Child> = [],
}

pub data Property { name: Text, value: Frozen<Value> }
pub data Child { name: Text, block: Block }

// `Str.is_blank` would count other kinds of space too.
pub fn Overlay.is_blank(self) -> Bool { @source.trim_chars(blanks).is_empty() }

// There's no CR here, since an Overlay never has one.
const blanks = ascii_set(" \t\n")

// Reads the base or a text that a shell sent. intake.stet has turned each CR LF into an LF.
pub fn parse(text: Str) -> Overlay fails scan.ParseError {
  claim if succeeds { result.source == text }

  if find_control(text) is some(at) { fail error_for_control(text, at) }
  Overlay { source: text, fragments: parse_fragments(text) }
}

// Chooses the error for a text whose first control character is at this offset. Any other mistake
// comes first. A tab may stand in a comment or between words and nowhere else, so a text has
// another mistake if it's still malformed with tabs for its control characters.
fn error_for_control(text: Str, at: Size) -> scan.ParseError {
  has_other_mistake = syntax_error(with_tabs_for_controls(text)) is not none
  if has_other_mistake and syntax_error(text) is some(error) { return error }
  scan.new(text).error_at(at, "remove this control character")
}

fn syntax_error(text: Str) -> scan.ParseError? {
  _ = parse_fragments(text) catch error { return error }
  none
}

fn with_tabs_for_controls(text: Str) -> Text {
  var tabbed = ""
  for char in text.chars {
    tabbed.push_char(if is_control(char) { '\t' } else { char })
  }

  tabbed
}

spec fn is_safe_to_show(text: Str) -> Bool {
  every char in text.chars {
    char == '\n' or char == '\t' or not char.is_unsafe_to_print()
  }
}

// Returns the offset of the first control character.
fn find_control(text: Str) -> Size? {
  claim (result is none) == is_safe_to_show(text)

  var at: Size = 0
  for char in text.chars {
    invariant is_safe_to_show(text) == is_safe_to_show(_rest)

    if is_control(char) { return at }
    at += char.utf8_size()
  }

  none
}

// A CR LF has become an LF by now, so a CR that's left isn't part of a line ending.
fn is_control(char: Char) -> Bool { char.is_unsafe_to_print() and char is not '\n' | '\t' }

fn parse_fragments(text: Str) -> List<Fragment> {
  var input = scan.new(text, comments.syntax)
  while input.eat_token("/dts-v1/") or input.eat_token("/plugin/") { input.expect_token(";") }

  var fragments = List<Fragment>()
  while input.skip_to_token() is not none {
    labels = parse_labels(edit input)
    target = parse_fragment_target(edit input)
    block = parse_block(edit input, labels, 0)
    fragments.push(Fragment { target, block })
  }

  fragments
}

fn parse_fragment_target(edit input: Scanner) -> Target {
  reject_unsupported(edit input)
  if input.eat_token("&") { return parse_reference(edit input) }
  if input.eat_token("/") { return :path([]) }
  fail input.error("expected /, &label or &\{/path}")
}

// Reads each `label:` that comes next.
fn parse_labels(edit input: Scanner) -> List<Text> {
  var labels = List<Text>()
  loop {
    _ = input.skip_to_token()
    comments.reject_unclosed(input)
    var ahead = copy input
    word: Text = ahead.eat_while(name_bytes)
    if not ahead.eat(":") { return labels }
    if not names.is_label(word) { fail input.error("that isn't a valid label") }
    labels.push(word)
    input = ahead
  }
}

fn parse_block(edit input: Scanner, take labels: List<Text>, depth: Int) -> Block {
  if depth > max_node_depth {
    fail input.error("nodes may be at most {max_node_depth} deep")
  }

  var block = Block { labels }
  input.expect_token("\{")
  while not input.eat_token("}") {
    reject_unsupported(edit input)
    child_labels = parse_labels(edit input)
    name = parse_name(edit input)
    if input.skip_to_token() == '{' or not child_labels.is_empty() {
      // allow(may-not-terminate): the depth is checked above.
      block.children.push(Child { name, block: parse_block(edit input, child_labels, depth + 1) })
    } else {
      assigned = if input.eat_token("=") { value.parse(edit input) } else { Value { parts: [] } }
      input.expect_token(";")
      block.properties.push(Property { name, value: Frozen.of(assigned) })
    }
  }

  input.expect_token(";")
  block
}

fn parse_name(edit input: Scanner) -> Text {
  start = input.offset()
  name: Text = input.eat_while(name_bytes)
  if name.is_empty() { fail input.error("expected a property, a node or }") }
  if not names.is_name(name) {
    fail input.error_at(start, "a name may have at most {names.max_size} characters")
  }

  // The compiled form of an overlay would otherwise load as plain nodes, and miss its target.
  if name == "__overlay__" {
    fail input.error_at(start, "write &label \{ ... }; in place of a fragment with __overlay__")
  }

  name
}

const unsupported: List<Text> = [
  "/delete-node/", "/delete-property/", "/include/", "/memreserve/", "/omit-if-no-ref/",
]

fn reject_unsupported(edit input: Scanner) {
  _ = input.skip_to_token()
  for directive in unsupported {
    if input.rest.starts_with(directive) { fail input.error("{directive} isn't supported") }
  }

  // A name may start the same way, so this has to be a whole word.
  var ahead = copy input
  if ahead.eat_keyword("#include", name_bytes) { fail input.error("#include isn't supported") }
}
