test "a command's target is a label or a path" {
  expect parse_word("&uart0") == :label("uart0")
  expect parse_word("/") == :path([])
  expect parse_word("/soc/uart@0") == :path(["soc", "uart@0"])
  expect parse_word(each("", "&", "soc", "/soc/", "//", "&a/b")) is none
}
