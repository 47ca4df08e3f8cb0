test "a command's target is a label or a path" {
  expect parse_word("&uart0") == :label("uart0")
  expect parse_word("/") == :path([])
  expect parse_word("/soc/uart@0") == :path(["soc", "uart@0"])
  expect parse_word(each("", "&", "soc", "/soc/", "//", "&a/b")) is none
}

test "a command's path may be in braces, as in a dump" {
  expect parse_word(`&{/}`) == :path([])
  expect parse_word(`&{/soc/uart@0}`) == :path(["soc", "uart@0"])
  expect parse_word(each(`&{`, `&{}`, `&{soc}`, `&{&a}`, `&{/a/}`, `&{/a}}`, `&{/a};`, `{/a}`))
    is none
}
