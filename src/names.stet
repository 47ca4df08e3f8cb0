// How labels, nodes, properties and overlays may be named.
import scan { Scanner }

pub const max_size = 128

const label_bytes = ascii_set_where(byte => byte.is_letter() or byte.is_digit() or byte == '_')

pub fn is_label(word: Str) -> Bool {
  1 <= word.size <= max_size and not word[0].is_digit() and word.skip(0, label_bytes) == word.size
}

// Reads the label that follows an `&`.
pub fn parse_label(edit input: Scanner) -> Text {
  start = input.offset()
  label: Text = input.eat_while(label_bytes)
  if not is_label(label) { fail input.error_at(start, "expected a label after &") }
  label
}

// The bytes of a node's or a property's name, as in `sensor@48` or `#address-cells`.
pub const name_bytes = ascii_set_where(byte => {
  byte.is_letter() or byte.is_digit() or byte is ',' | '.' | '_' | '+' | '-' | '@' | '#' | '?'
})

pub fn is_name(word: Str) -> Bool {
  1 <= word.size <= max_size and word.skip(0, name_bytes) == word.size
}

const overlay_name_bytes = ascii_set_where(byte => {
  byte.is_letter() or byte.is_digit() or byte is '.' | '_' | '+' | '-'
})

// A name can't start with a dot, since a lone dot in a list would end the reply.
pub fn is_overlay_name(word: Str) -> Bool {
  1 <= word.size <= max_size and word[0] != '.' and word.skip(0, overlay_name_bytes) == word.size
}
