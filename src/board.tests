import ./helpers { flat_dump, parsed }

fn Board.load_source(edit self, name: Str, source: Str) { @load(parsed(name, source)) }

fn Board.reply_to_replace(edit self, name: Str, source: Str) -> Text {
  changed = parsed(name, source)
  @replace(changed) catch refusal { return refusal.text() }
  "ok"
}

// A text of this size that does nothing.
fn comment(size: Size) -> Text { "//".pad_end(size) }

test "a property has the value from the latest overlay that's still loaded" {
  var board = Board.new(Tree.new())
  for name in ["a", "b", "c"] { board.load_source(name, "/ \{ p = \"{name}\"; };") }
  board.unload("b")
  expect flat_dump(board.live.value) == `/ { p = "c"; };`
  board.unload("c")
  expect flat_dump(board.live.value) == `/ { p = "a"; };`
  board.unload("a")
  expect flat_dump(board.live.value) == `/ { };`
}

test "a reference still blocks an unload while a later value hides it" {
  var board = Board.new(Tree.new())
  board.load_source("clock", `/ { osc: clock { }; };`)
  board.load_source("user", `/ { clocks = <&osc>; };`)
  board.load_source("override", `/ { clocks = <0>; };`)
  expect board.unload("clock") fails :referenced(["user"])
  board.unload("override")
  expect flat_dump(board.live.value) == `/ { clocks = <&osc>; osc: clock { }; };`
}

test "an unload frees the overlay's name and labels" {
  var board = Board.new(Tree.new())
  board.load_source("a", `/ { led: red { }; };`)
  board.load_source("b", `/ { other { }; };`)
  board.unload("a")
  board.load_source("a", `/ { led: green { }; };`)
  expect board.overlays.map(each => copy each.name) == ["b", "a"]
  expect flat_dump(board.live.value) == `/ { other { }; led: green { }; };`
}

test "a full board refuses a load until there's room" {
  var board = Board.new(Tree.new())
  board.load_source("large", comment(max_total_size - 1))
  expect board.load_source("small", "//") fails :too_large
  expect board.load_source("blank", "  ") fails :no_text
  board.unload("large")

  for number in 0..max_overlays { board.load_source("{number}", "//") }
  expect board.load_source("extra", "//") fails :too_many
  expect board.load_source("blank", "") fails :no_text
  board.unload("0")
  board.load_source("extra", "//")
}

test "a replaced overlay keeps its place, and what only its old text added is gone" {
  var board = Board.new(Tree.new())
  for name in ["a", "b", "c"] {
    board.load_source(name, "/ \{ p = \"{name}\"; {name} \{ }; };")
  }

  expect board.reply_to_replace("b", `/ { p = "new"; new { }; };`) == "ok"
  expect board.overlays.map(each => copy each.name) == ["a", "b", "c"]
  expect flat_dump(board.live.value) == `/ { p = "c"; a { }; new { }; c { }; };`
  board.unload("c")
  expect flat_dump(board.live.value) == `/ { p = "new"; a { }; new { }; };`
}

test "each later overlay is tried without any part of the broken ones before it" {
  var board = Board.new(Tree.new())
  board.load_source("first", `/ { gone: a { }; kept: b { }; };`)
  board.load_source("half", `&kept { own: n { }; }; &gone { };`)
  board.load_source("fine", `&kept { fine: m { }; };`)
  board.load_source("opener", `&kept { n { }; };`)
  board.load_source("citer", `&fine { p = <&own>; };`)
  board.load_source("also-fine", `&fine { };`)
  expect board.reply_to_replace("first", `/ { kept: b { }; };`).lines() == [
    "it would break half, opener, citer",
    "half: there is no node &gone",
    "opener: there is no node /b/n",
    "citer: there is no label own",
  ]
}

test "an overlay that no longer loads gives that reason, even if it lost a node further up" {
  var board = Board.new(Tree.new())
  board.load_source("first", `/ { l: a { }; };`)
  board.load_source("later", `/ { a { }; }; / { p = <&l>; };`)
  expect board.reply_to_replace("first", "//") == "it would break later\nlater: there is no label l"
}

test "a label that the new text takes from a later overlay is referenced by it" {
  var board = Board.new(Tree.new())
  board.load_source("first", "//")
  board.load_source("later", `top: / { };`)
  expect board.reply_to_replace("first", `top: / { };`) == "ok"
  expect board.unload("first") fails :referenced(["later"])
  expect board.reply_to_replace("first", "//")
    == "it would break later\nlater: there is no label top"
}

test "a full board allows a replace, and counts the new text in place of the old" {
  var board = Board.new(Tree.new())
  for number in 1..max_overlays { board.load_source("{number}", "//") }
  rest = max_total_size - 2 * (max_overlays - 1)
  board.load_source("large", comment(rest))
  expect board.reply_to_replace("1", "//") == "ok"
  expect board.replace(parsed("1", "//\n")) fails :too_large
  expect board.replace(parsed("1", "\n\n\n")) fails :no_text
  expect board.reply_to_replace("large", comment(rest - 1)) == "ok"
  expect board.reply_to_replace("1", "//\n") == "ok"
}
