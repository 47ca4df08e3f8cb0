fn parse_all(text: Str) -> Value {
  var input = scan.new(text)
  value = parse(edit input)
  input.expect_end()
  value
}

expect parse_all(`"a b" , "\"\\", "é"`).text() == `"a b", "\"\\", "é"`
expect parse_all("< 10 010 0x1F 0 4294967295 &a>").text() == "<0xa 0x8 0x1f 0x0 0xffffffff &a>"
expect parse_all("[0aFF 01], [], <>").text() == "[0a ff 01], [], <>"
expect parse_all(`&{/a/b@1,2},<&{/}&{/a}1&b>`).text() == `&{/a/b@1,2}, <&{/} &{/a} 0x1 &b>`

test "references are found in and out of cells, but not in strings" {
  expect parse_all(`&a, <1 &b 2 &c>, "&d"`).targets() == [:label("a"), :label("b"), :label("c")]
  expect parse_all(`&{/a/b}, <&c 1 &{/}>, "&{/d}"`).targets()
    == [:path(["a", "b"]), :label("c"), :path([])]
}

test "a malformed value is rejected" {
  text = each(
    "",
    "5",
    "<4294967296>",
    "<0x100000000>",
    "<-1>",
    "<08>",
    "<0x>",
    "<1",
    "<(1)>",
    "[a]",
    "[zz]",
    "[00",
    "&",
    "& a",
    "&1a",
    `&{a}`,
    `&{/a`,
    `&{ /a }`,
    `& {/a}`,
    `<&{}>`,
    `"a`,
    `"a\"`,
    "\"a\n.\n\"",
    "\"a\\\n\"",
    "\"\t\"",
    "<1>,",
  )
  expect parse_all(text) fails scan.ParseError { .. }
}

test "numbers and bytes read back as they were written" (numbers: List<u32>, bytes: List<u8>) {
  value = Value { parts: [:cells(numbers.map(number => Cell.number(number))), :bytes(bytes)] }
  expect parse_all(value.text()) == value
}
