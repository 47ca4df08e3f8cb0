import sim
import system
import ./helpers { flat_dump, parsed }
import ./tree { Tree }

// A change is logged just after it's made, so a panic there stops a request at its worst moment.
data BrokenLog {}

BrokenLog is Log {
  forward line, is_enabled
  fn record(self, record: system.LogRecord) {
    if record.level == :info { panic("the log is broken") }
  }
}

test "a request that's stopped after it has changed its draft leaves the board as it was" {
  var current = Board.new(Tree.new())
  expect handle(edit current, :load(parsed("a", `/ { red { }; };`))) == "ok\n.\n"

  (request, tree_after) = each(
    (Request.load(parsed("b", `/ { green { }; };`)), `/ { red { }; green { }; };`),
    (Request.replace(parsed("a", `/ { green { }; };`)), `/ { green { }; };`),
    (Request.unload("a"), `/ { };`),
  )
  sim.allow_panics(1)
  with Log = BrokenLog {} {
    expect handle(edit current, request)
      == "error: the server couldn't do that, and nothing has changed\n.\n"
  }

  expect handle(edit current, :list) == "ok\na\n.\n"
  expect handle(edit current, :show("a")) == protocol.ok(`/ { red { }; };`)
  expect flat_dump(current.live.value) == `/ { red { }; };`

  expect handle(edit current, request) == "ok\n.\n"
  expect flat_dump(current.live.value) == tree_after
}
