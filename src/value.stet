// A property's value, such as `"ti,tmp102"` or `<&gpio0 17 0>`, and how it's read and written.
import codec
import scan { Scanner }
import ./names

pub type Cell = number(u32) | reference(Text)

// A string is kept as it was written between its quotes, since the server never interprets it.
pub type Part = string(Text) | cells(List<Cell>) | bytes(List<u8>) | reference(Text)

// A flag, such as `wakeup-source;`, has no parts.
pub data Value { parts: List<Part> }

pub spec fn Value.refers_to(self, label: Str) -> Bool {
  any part in @parts { part.refers_to(label) }
}

spec fn Part.refers_to(self, label: Str) -> Bool {
  match self {
    :reference(name) => name == label
    :cells(cells) => any cell in cells { cell is :reference(name) and name == label }
    :string(_) | :bytes(_) => false
  }
}

// Each `&label` in the value, in the order they're written.
pub spec fn Value.label_list(self) -> [Text] {
  claim every label: Text { result.has(label) == @refers_to(label) }

  @parts.flat_map(part => part.label_list())
}

spec fn Part.label_list(self) -> [Text] {
  match self {
    :reference(label) => [label]
    :cells(cells) => cells.flat_map(cell => if cell is :reference(label) { [label] } else { [] })
    :string(_) | :bytes(_) => []
  }
}

// Returns the labels that the value refers to.
pub fn Value.labels(self) -> List<Text> {
  claim result == @label_list()

  var labels = List<Text>()
  for part in @parts {
    match part {
      :reference(label) => labels.push(label)
      :cells(cells) => {
        for cell in cells {
          if cell is :reference(label) { labels.push(label) }
        }
      }
      :string(_) | :bytes(_) => {}
    }
  }

  labels
}

pub fn Value.text(self) -> Text { @parts.map(part => part.text()).join(", ") }

fn Part.text(self) -> Text {
  match self {
    :string(text) => "\"{text}\""
    :cells(cells) => "<{cells.map(cell => cell.text()).join(" ")}>"
    :bytes(bytes) => "[{bytes.map(byte => Int(byte).hex(2)).join(" ")}]"
    :reference(label) => "&{label}"
  }
}

fn Cell.text(self) -> Text {
  match self {
    :number(number) => "0x{Int(number).hex(1)}"
    :reference(label) => "&{label}"
  }
}

// Reads what follows the `=` of a property.
pub fn parse(edit input: Scanner) -> Value {
  var parts: List<Part> = [parse_part(edit input)]
  while input.eat_token(",") { parts.push(parse_part(edit input)) }
  Value { parts }
}

fn parse_part(edit input: Scanner) -> Part {
  if input.eat_token("\"") { return :string(parse_string(edit input)) }
  if input.eat_token("<") { return :cells(parse_cells(edit input)) }
  if input.eat_token("[") { return :bytes(parse_bytes(edit input)) }
  if input.eat_token("&") { return :reference(names.parse_label(edit input)) }
  fail input.error("expected a \"string\", <cells>, [bytes] or a &label")
}

// A string can't hold a control character, because dumps go to other people's terminals, and a
// line break could end a reply early.
fn parse_string(edit input: Scanner) -> Text {
  var text = "", is_escaped = false
  loop {
    start = input.offset()
    char = input.next() else fail input.error("the string isn't closed")
    if char == '\n' { fail input.error_at(start, "the string isn't closed") }
    if char.is_unsafe_to_print() {
      fail input.error_at(start, "write a control character as an escape, such as \\t")
    }

    if char == '"' and not is_escaped { return text }
    is_escaped = char == '\\' and not is_escaped
    text.push_char(char)
  }
}

const letters_and_digits = ascii_set_where(byte => byte.is_letter() or byte.is_digit())

fn parse_cells(edit input: Scanner) -> List<Cell> {
  var cells = List<Cell>()
  while not input.eat_token(">") {
    if input.eat("&") {
      cells.push(:reference(names.parse_label(edit input)))
      continue
    }

    start = input.offset()
    number = parse_number(input.eat_while(letters_and_digits))
      else fail input.error_at(start, "expected a 32-bit number, a &label or >")
    cells.push(:number(number))
  }

  cells
}

// As in C, a leading 0x means hexadecimal, and any other leading 0 means octal.
fn parse_number(word: Str) -> u32? {
  if (word.strip_prefix("0x") else word.strip_prefix("0X")) is some(digits) {
    return u32.of(try digits.parse_digits(16))
  }

  u32.of(try word.parse_digits(if word.starts_with("0") { 8 } else { 10 }))
}

fn parse_bytes(edit input: Scanner) -> List<u8> {
  var bytes = List<u8>()
  while not input.eat_token("]") {
    start = input.offset()
    digits = input.eat_while(letters_and_digits)
    if not digits.is_empty() and codec.from_hex(digits) is some(more) {
      bytes.extend(more)
    } else {
      fail input.error_at(start, "expected pairs of hex digits or ]")
    }
  }

  bytes
}
