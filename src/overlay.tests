fn mistake_in(parsing: fn() fails scan.ParseError) -> Text {
  parsing() catch e { return "{e.line}:{e.column} {e.message}" }
  "none"
}

fn complaint(text: Str) -> Text {
  mistake_in(() => { _ = parse(text) })
}

// This leaves out the check for control characters.
fn syntax_complaint(text: Str) -> Text {
  mistake_in(() => { _ = parse_fragments(text) })
}

test "an overlay has targets, labels, properties and nested nodes" {
  parsed = parse("""
    /dts-v1/; /plugin/;
    bus: &i2c0 \{  // a comment
      #size-cells = <0>;
      temp: also: sensor@48 \{ /* another */ wakeup-source; };
    };
    / \{ };
    &\{/soc/uart@0} \{ };
    """)
  expect parsed.fragments.map(each => each.target.text()) == ["&i2c0", "/", "/soc/uart@0"]

  block = parsed.fragments[0].block
  expect block.labels == ["bus"]
  expect block.properties.map(each => "{each.name} {each.value.text()}") == ["#size-cells <0x0>"]
  flag = Property { name: "wakeup-source", value: Frozen.of(Value { parts: [] }) }
  sensor = Block { labels: ["temp", "also"], properties: [flag] }
  expect block.children == [Child { name: "sensor@48", block: sensor }]
}

expect parse("// nothing\n").fragments.is_empty()

test "a mistake is reported at its line and column" {
  expect complaint("/ \{\n  a = 5;\n};") == `2:7 expected a "string", <cells>, [bytes] or a &label`
  expect complaint(`a { };`) == `1:1 expected /, &label or &{/path}`
  expect complaint(`/ { a-b: c { }; };`) == "1:5 that isn't a valid label"
  expect complaint(`/ { a;`) == "1:7 expected a property, a node or }"
  expect complaint(`&{/a//b} { };`) == "1:3 expected a path"
  expect complaint(`/ { /delete-node/ a; };`) == "1:5 /delete-node/ isn't supported"
  expect complaint(`/ { fragment@0 { __overlay__ { }; }; };`).starts_with("1:18 write &label")
  expect complaint(`/ { label: property; };`).starts_with("1:20 expected")
  expect complaint(`/ { }`).starts_with("1:6 expected")
}

const every_construct =
  `/dts-v1/;/plugin/; a:b:/{f; c:d:n@1{p="s t",<1 0x2&a&{/n@1}>,[00 0102],&b,&{/};`
    + `m{};};}; &a{}; e:&{/n@1/m} {};`

// A comment may start wherever a closed one would make no difference.
test "an unclosed comment is named, wherever a comment may start" {
  expected = parse(every_construct).fragments
  var tried = 0
  for at in 0..=every_construct.size {
    (before, after) = (every_construct[..at], every_construct[at..])
    closed = parse("{before}/**/{after}") catch _ { continue }
    if closed.fragments != expected { continue }

    tried += 1
    for opening in ["/*", "/*/", "/* é\n* /"] {
      expect complaint(before + opening + after) == "1:{at + 1} a comment isn't closed"
    }
  }

  expect tried >= 50
}

test "a mistake comes before an unclosed comment that follows it, or that can't start there" {
  (source, reason) = each(
    (`/ { p = <08/* x`, "1:10 expected a 32-bit number, a &label or >"),
    (`/ { p = [0/* x`, "1:10 expected pairs of hex digits or ]"),
    (`/ { 1a: /* x`, "1:5 that isn't a valid label"),
    (`/ { p = &/* x`, "1:10 expected a label after &"),
    (`&{/* x`, "1:3 expected a path"),
    (`/ { p = "/* x`, "1:14 the string isn't closed"),
  )
  expect complaint(source) == reason
}

test "a name that only starts like an include isn't one" {
  expect complaint(`/ { #include-cells = <1>; };`) == "none"
  expect complaint(`/ { #include "a.dtsi" };`) == "1:5 #include isn't supported"
  expect complaint(`#include<a.h>`) == "1:1 #include isn't supported"
}

// Each kind of character that a name may have, and the words that mean something to the parser.
const name_pieces: List<Text> = [
  "a", "Z", "0", ",", ".", "_", "+", "-", "@", "#", "?", "#include", "__overlay__", "plugin",
]

test "any name but the two reserved ones can be a property's or a node's" {
  name = each(name_pieces) + each(name_pieces + [""])
  source = "/ \{ {name}; {name} \{ {name} = <1>; }; }; &\{/{name}} \{ };"
  if name == "#include" or name == "__overlay__" {
    expect parse(source) fails _
    return
  }

  [top, again] = parse(source).fragments else panic("there are two fragments")
  expect top.block.properties.map(each => copy each.name) == [name]
  expect top.block.children.map(each => copy each.name) == [name]
  expect again.target == :path([name])
}

test "names and nesting have limits" {
  expect complaint("/ \{ {"n".repeat(128)}; };") == "none"
  expect complaint("/ \{ {"n".repeat(129)}; };") == "1:5 a name may have at most 128 characters"
  expect complaint("/\{{"a\{".repeat(32)}{"};".repeat(33)}") == "none"
  expect complaint("/\{{"a\{".repeat(33)}{"};".repeat(34)}").ends_with("at most 32 deep")
  expect complaint("&\{{"/a".repeat(32)}} \{ };") == "none"
  expect complaint("&\{{"/a".repeat(33)}} \{ };") == "1:3 expected a path"
}

test "a text is refused at its first control character, in a comment or between words" {
  control =
    each("\u{0}", "\u{b}", "\u{c}", "\r", "\u{1b}", "\u{7f}", "\u{9b}", "\u{2028}", "\u{202e}")
  (source, place) = each(
    ("/ \{ };\n// é^ ^\n", "2:5"),
    ("/*\t^*/ / \{ };", "1:4"),
    ("^", "1:1"),
    (`/ { p^= <1^2>; }; // ^`, "1:6"),
    ("/ \{ };^\n", "1:7"),
  )
  expect complaint(source.replace("^", control)) == "{place} remove this control character"
}

test "a text that has another mistake is refused for that" {
  source = each(
    "// ^\n/ \{ = };",
    `/ { = }; // ^`,
    `/ {^= };`,
    `/* ^ */ / { p = "^"; };`,
    `/ { sta^tus; };`,
    `/ { p = &{/a^}; };`,
    `/* ^`,
  ).replace("^", each("\r", "\u{1b}"))
  expect complaint(source) == syntax_complaint(source) and complaint(source) != "none"
}

test "a comment may have just what a string may, and tabs and line feeds" {
  for code in 0..0x3000 {
    char = Char.of(u32(code)) else panic("these are all characters")
    fits_string = syntax_complaint("/ \{ p = \"\\{char}\"; };") == "none"
    expect (complaint("/* {char} */") == "none") == (fits_string or char is '\t' | '\n')
  }
}

const tokens: List<Text> = [
  "/",
  "&",
  "&\{/",
  "a",
  "é",
  ":",
  "\{",
  "}",
  ";",
  "=",
  "<",
  ">",
  "[",
  "]",
  "\"",
  "\\",
  "0",
  ",",
  " ",
  "\n",
  "\r",
  "\u{1b}",
  "/*",
  "*/",
  "/ \{ a = ",
  "};",
]

test "no run of tokens makes the parser panic" (picks: List<u8>) {
  text = picks.map(pick => tokens[Int(pick) % tokens.size]).join("")
  source = each("", "/ \{ ", "/ \{ a = ") + text
  _ = complaint(source)
  _ = syntax_complaint(source)
}
