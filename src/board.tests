import ./helpers { flat_dump }

fn Board.load_source(edit self, name: Str, source: Str) {
  @load(Loaded { name, source: Frozen.of(source), contents: Frozen.of(overlay.parse(source)) })
}

test "a property has the value from the latest overlay that's still loaded" {
  var board = Board.new(Tree.new())
  for name in ["a", "b", "c"] { board.load_source(name, "/ \{ p = \"{name}\"; };") }
  board.unload("b")
  expect flat_dump(board.live.value) == `/ { p = "c"; };`
  board.unload("c")
  expect flat_dump(board.live.value) == `/ { p = "a"; };`
  board.unload("a")
  expect flat_dump(board.live.value) == `/ { };`
}

test "a reference still blocks an unload while a later value hides it" {
  var board = Board.new(Tree.new())
  board.load_source("clock", `/ { osc: clock { }; };`)
  board.load_source("user", `/ { clocks = <&osc>; };`)
  board.load_source("override", `/ { clocks = <0>; };`)
  expect board.unload("clock") fails :referenced(["user"])
  board.unload("override")
  expect flat_dump(board.live.value) == `/ { clocks = <&osc>; osc: clock { }; };`
}

test "an unload frees the overlay's name and labels" {
  var board = Board.new(Tree.new())
  board.load_source("a", `/ { led: red { }; };`)
  board.load_source("b", `/ { other { }; };`)
  board.unload("a")
  board.load_source("a", `/ { led: green { }; };`)
  expect board.overlays.map(each => copy each.name) == ["b", "a"]
  expect flat_dump(board.live.value) == `/ { other { }; led: green { }; };`
}

test "a full board refuses a load until there's room" {
  var board = Board.new(Tree.new())
  board.load_source("large", " ".repeat(max_total_size))
  expect board.load_source("small", " ") fails :too_large
  board.unload("large")

  for number in 0..max_overlays { board.load_source("{number}", " ") }
  expect board.load_source("extra", " ") fails :too_many
  board.unload("0")
  board.load_source("extra", " ")
}
