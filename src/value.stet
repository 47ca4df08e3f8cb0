// A property's value, such as `"ti,tmp102"` or `<&gpio0 17 0>`, and how it's read and written.
import codec
import scan { Scanner }
import ./comments
import ./target { Target, parse_reference }

pub type Cell = number(u32) | reference(Target)

// A string is kept as it was written between its quotes, since the server never interprets it.
pub type Part = string(Text) | cells(List<Cell>) | bytes(List<u8>) | reference(Target)

// A flag, such as `wakeup-source;`, has no parts.
pub data Value { parts: List<Part> }

pub spec fn Value.refers_to(self, target: Target) -> Bool {
  any part in @parts { part.refers_to(target) }
}

spec fn Part.refers_to(self, target: Target) -> Bool {
  match self {
    :reference(named) => named == target
    :cells(cells) => any cell in cells { cell is :reference(named) and named == target }
    :string(_) | :bytes(_) => false
  }
}

// Each `&label` and `&{/a/path}` in the value, in the order they're written.
pub spec fn Value.target_list(self) -> [Target] {
  claim every target: Target { result.has(target) == @refers_to(target) }

  @parts.flat_map(part => part.target_list())
}

spec fn Part.target_list(self) -> [Target] {
  match self {
    :reference(target) => [target]
    :cells(cells) => cells.flat_map(cell => if cell is :reference(target) { [target] } else { [] })
    :string(_) | :bytes(_) => []
  }
}

// Returns the labels and paths that the value refers to.
pub fn Value.targets(self) -> List<read Target> {
  claim result == @target_list()

  var targets = List<read Target>()
  for part in @parts {
    match part {
      :reference(target) => targets.push(target)
      :cells(cells) => {
        for cell in cells {
          if cell is :reference(target) { targets.push(target) }
        }
      }
      :string(_) | :bytes(_) => {}
    }
  }

  targets
}

pub fn Value.text(self) -> Text { @parts.map(part => part.text()).join(", ") }

fn Part.text(self) -> Text {
  match self {
    :string(text) => "\"{text}\""
    :cells(cells) => "<{cells.map(cell => cell.text()).join(" ")}>"
    :bytes(bytes) => "[{bytes.map(byte => Int(byte).hex(2)).join(" ")}]"
    :reference(target) => target.reference_text()
  }
}

fn Cell.text(self) -> Text {
  match self {
    :number(number) => "0x{Int(number).hex(1)}"
    :reference(target) => target.reference_text()
  }
}

// Reads what follows the `=` of a property.
pub fn parse(edit input: Scanner) -> Value {
  var parts: List<Part> = [parse_part(edit input)]
  while input.eat_token(",") { parts.push(parse_part(edit input)) }
  Value { parts }
}

fn parse_part(edit input: Scanner) -> Part {
  if input.eat_token("\"") { return :string(parse_string(edit input)) }
  if input.eat_token("<") { return :cells(parse_cells(edit input)) }
  if input.eat_token("[") { return :bytes(parse_bytes(edit input)) }
  if input.eat_token("&") { return :reference(parse_reference(edit input)) }
  comments.reject_unclosed(input)
  fail input.error("expected a \"string\", <cells>, [bytes] or a &label")
}

// A string can't hold a control character, because dumps go to other people's terminals, and a
// line break could end a reply early.
fn parse_string(edit input: Scanner) -> Text {
  var text = "", is_escaped = false
  loop {
    start = input.offset()
    char = input.next() else fail input.error("the string isn't closed")
    if char == '\n' { fail input.error_at(start, "the string isn't closed") }
    if char.is_unsafe_to_print() {
      fail input.error_at(start, "write a control character as an escape, such as \\t")
    }

    if char == '"' and not is_escaped { return text }
    is_escaped = char == '\\' and not is_escaped
    text.push_char(char)
  }
}

const letters_and_digits = ascii_set_where(byte => byte.is_letter() or byte.is_digit())

fn parse_cells(edit input: Scanner) -> List<Cell> {
  var cells = List<Cell>()
  while not input.eat_token(">") {
    comments.reject_unclosed(input)
    if input.eat("&") {
      cells.push(:reference(parse_reference(edit input)))
      continue
    }

    start = input.offset()
    number = parse_number(input.eat_while(letters_and_digits))
      else fail input.error_at(start, "expected a 32-bit number, a &label or >")
    cells.push(:number(number))
  }

  cells
}

// As in C, a leading 0x means hexadecimal, and any other leading 0 means octal.
fn parse_number(word: Str) -> u32? {
  if (word.strip_prefix("0x") else word.strip_prefix("0X")) is some(digits) {
    return u32.of(try digits.parse_digits(16))
  }

  u32.of(try word.parse_digits(if word.starts_with("0") { 8 } else { 10 }))
}

fn parse_bytes(edit input: Scanner) -> List<u8> {
  var bytes = List<u8>()
  while not input.eat_token("]") {
    comments.reject_unclosed(input)
    start = input.offset()
    digits = input.eat_while(letters_and_digits)
    if not digits.is_empty() and codec.from_hex(digits) is some(more) {
      bytes.extend(more)
    } else {
      fail input.error_at(start, "expected pairs of hex digits or ]")
    }
  }

  bytes
}
