// These tests run the real main on a simulated network and clock, so a wait takes no time and a
// race can be repeated.
import concurrency_check { Timing }
import random
import server/scenarios { checkpoint, close, send_sigterm, write_bytes, write_bytes_until }
import ./model { Model, Step }

pub const board_source: [u8] = embed "../examples/board.dts"

pub const base_name = base_layer
pub const sensor = `&i2c0 { status = "okay"; temp: sensor@48 { alert = <&gpio0 17>; }; };`
pub const alarm = `/ { alarm { source = <&gpio0>; }; };`
pub const moved_camera = `&i2c0 { cam: camera@1a { reg = <0x1a>; port { }; }; };`

pub const ok = "ok\n.\n"

const settings: List<Text> = ["--listen", "127.0.0.1:8090", "--base", "board.dts"]

pub fn with_base(source: [u8], scenario: fn()) {
  scenarios.run(main, settings: settings, files: [("board.dts", source)], scenario)
}

pub fn with_server(scenario: fn()) { with_base(board_source, scenario) }

// Starts a server with three overlays, each of which builds on the one before.
pub fn with_camera(scenario: fn()) {
  with_server(() => {
    expect load("a", "cam", `&i2c0 { cam: camera@10 { reg = <0x10>; port { }; }; };`) == ok
    expect load("a", "isp", `&cam { port { link: endpoint { }; }; };`) == ok
    expect load("a", "tune", `&link { lanes = <2>; };`) == ok
    scenario()
  })
}

// Sends text on the named connection, which stays open, and returns what arrives within a second.
pub fn send(connection: Str, text: Str) -> Text {
  write_bytes(connection, text, 1s).bytes().utf8_lossy()
}

pub fn load(connection: Str, name: Str, source: Str) -> Text {
  send(connection, "load {name}\n{source}\n.\n")
}

pub fn replace_with(connection: Str, name: Str, source: Str) -> Text {
  send(connection, "replace {name}\n{source}\n.\n")
}

// All that a shell can see of the board.
fn snapshot() -> Text {
  listing = send("a", "list\n")
  lines = listing.lines()
  shows = lines[1..lines.size - 1].map(name => "show {name}\n").join("")
  listing + send("a", "dump\n{shows}")
}

// The request is refused for this reason, the refusal is logged, and nothing changes.
pub fn expect_refusal(request: Str, reason: Str) {
  [command, name, ..] = request.words().list() else panic("the request names an overlay")
  before = snapshot()
  since = checkpoint()
  expect send("a", request) == "refused: {reason}\n.\n"

  headline = as_logged(reason.cut('\n').0)
  expect since.was_logged("{command} refused overlay=\"{name}\" reason=\"{headline}\"")
  expect snapshot() == before
}

pub fn expect_refused_base(source: [u8], reason: Str) {
  scenarios.run(main, autostart: false, files: [("board.dts", source)], () => {
    since = checkpoint()
    scenarios.start(settings)
    expect since.exit_codes() == [2] and since.was_logged(as_logged(reason))
  })
}

fn as_logged(text: Str) -> Text { text.replace("\"", `\x22`) }

test "a subtree is dumped by its path or its label" with scenarios {
  with_server(() => {
    bus = "ok\ni2c0: i2c@2000 \{\n\tstatus = \"disabled\";\n};\n.\n"
    expect send("a", "dump /soc/i2c@2000\n") == bus
    expect send("a", "dump &i2c0\n") == bus
    expect send("a", "dump /soc/spi\n") == "error: there is no node /soc/spi\n.\n"
    expect send("a", "dump soc\n") == "error: expected a /path or a &label\n.\n"
  })
}

test "a subtree is dumped by a path that's pasted from a dump" with scenarios {
  with_server(() => {
    expect send("a", "dump &\{/soc/i2c@2000}\n") == send("a", "dump /soc/i2c@2000\n")
    expect send("a", "dump &\{/}\n") == send("a", "dump\n")
    expect send("a", "dump &\{/nope}\n") == "error: there is no node /nope\n.\n"
    expect send("a", "dump &\{/soc\n") == "error: expected a /path or a &label\n.\n"
  })
}

// With `only: []` there are no faults, and just the order of the server's tasks changes.
test "of the shells that claim one label at once, just one gets it" with scenarios {
  with_server(() => {
    replies = simulate(only: [], () => {
      tasks.map_index(3, i => load("shell-{i}", "o{i}", "/ \{ led: led@{i} \{ }; };"))
    })

    expect replies.count(reply => reply == ok) == 1
    winner = replies.find(ok) else panic("one load succeeded")
    expect send("a", "list\n") == "ok\no{winner}\n.\n"
    expect send("a", "dump\n").count("led@") == 1
  })
}

test "show gives an overlay's lines as they were sent, with plain line feeds" with scenarios {
  lines = each("//\n", "\n//\n\n", "/* é\n. \n..\n*/\n\n\t{sensor}  // as it was\n\n")
  with_server(() => {
    expect send("a", "load sensor\n{lines}.\n".replace("\n", each("\n", "\r\n"))) == ok
    expect send("b", "show sensor\n") == "ok\n{lines}.\n"
  })
}

test "when an unload races a load that references it, just one of them succeeds" with scenarios {
  with_server(() => {
    expect load("a", "sensor", sensor) == ok
    requests = ["unload sensor\n", "load alarm\n/ \{ source = <&temp>; };\n.\n", "dump\n"]
    replies = simulate(only: [], () => tasks.map_index(3, i => send("shell-{i}", requests[i])))
    if replies[0] == ok {
      expect replies[1] == "refused: there is no label temp\n.\n"
      expect send("a", "list\n") == ok
    } else {
      expect replies[0] == "refused: it's referenced by alarm\n.\n" and replies[1] == ok
      expect send("a", "list\n") == "ok\nsensor\nalarm\n.\n"
    }

    expect replies[2].contains("temp:") or not replies[2].contains("&temp")
  })
}

test "shells that race a replace meet the old text or the new, and nothing between" with scenarios {
  with_camera(() => {
    before = send("a", "dump\n")
    requests = [
      "replace cam\n{moved_camera}\n.\n",
      "load probe\n&\{/soc/i2c@2000/camera@10} \{ };\n.\n",
      "dump\n",
    ]
    replies = simulate(only: [], () => tasks.map_index(3, i => send("shell-{i}", requests[i])))
    missing = "there is no node /soc/i2c@2000/camera@10\n.\n"
    if replies[0] == ok {
      expect replies[1] == "refused: {missing}"
    } else {
      expect replies[0] == "refused: it would break probe\nprobe: {missing}" and replies[1] == ok
    }

    expect replies[2] == before or replies[2] == send("a", "dump\n")
  })
}

test "a path among cells is dumped as it was written, though its node has a label" with scenarios {
  source = `&i2c0 { sensor@48 { interrupt-parent = <&{/soc/gpio@1000}>; `
    + `alert-gpios = <&gpio0 17 0 &{/soc/gpio@1000} 18 0>; }; };`
  with_server(() => {
    untouched = send("a", "dump\n")
    expect load("a", "temp", source) == ok
    expect send("a", "dump /soc/i2c@2000/sensor@48\n").lines() == [
      "ok",
      "sensor@48 \{",
      "\t" + `interrupt-parent = <&{/soc/gpio@1000}>;`,
      "\t" + `alert-gpios = <&gpio0 0x11 0x0 &{/soc/gpio@1000} 0x12 0x0>;`,
      "};",
      ".",
    ]
    expect send("a", "unload temp\ndump\n") == ok + untouched
  })
}

test "a path may be a part by itself, and lead to the root or a node further down" with scenarios {
  source = `/ { chosen { stdout-path = &{/soc/uart@3000}; top = "a", &{/}, <&{/}>; }; }; `
    + `&{/soc} { uart@3000 { }; };`
  with_server(() => {
    expect load("a", "console", source) == ok
    expect send("a", "dump /chosen\n").lines() == [
      "ok",
      "chosen \{",
      "\t" + `stdout-path = &{/soc/uart@3000};`,
      "\t" + `top = "a", &{/}, <&{/}>;`,
      "};",
      ".",
    ]
  })
}

test "a path in a string needn't lead anywhere" with scenarios {
  with_server(() => {
    expect load("a", "typo", `/ { fan { p = "/soc/gpio@100/bank"; }; };`) == ok
  })
}

test "a replace may put a path in place of a label" with scenarios {
  with_server(() => {
    expect load("a", "bus", `/ { bus = <&i2c0>; };`) == ok
    expect replace_with("a", "bus", `/ { bus = <&{/soc/i2c@2000}>; };`) == ok
    expect send("a", "dump\n").contains(`bus = <&{/soc/i2c@2000}>;`)
  })
}

test "a path in a value keeps its nodes from going, even while it's hidden" with scenarios {
  endpoint = "/soc/i2c@2000/camera@10/port/endpoint"
  with_camera(() => {
    expect send("a", "unload tune\n") == ok
    expect load("a", "csi", "/ \{ remote = <&\{{endpoint}}>; };") == ok
    expect load("a", "hide", each("//", `/ { remote; };`)) == ok
    expect send("a", "unload isp\n") == "refused: it's referenced by csi\n.\n"
    expect send("a", "unload cam\n") == "refused: it's referenced by isp, csi\n.\n"
    expect send("a", "why isp\n") == "ok\ncsi references node {endpoint}\n.\n"
    expect replace_with("a", "cam", moved_camera)
      == "refused: it would break csi\ncsi: there is no node {endpoint}\n.\n"

    // It doesn't need the node's label.
    expect replace_with("a", "isp", `&cam { port { endpoint { }; }; };`) == ok
    expect send("a", "unload csi\nunload isp\nunload cam\n") == ok.repeat(3)
  })
}

test "shells that work at once get the replies of some one-at-a-time order" (seed: u64)
    with scenarios {
  var rng = random.new(seed)
  base = model.random_base(edit rng)
  scripts = List.filled_by(3, _ => {
    List.filled_by(12, _ => model.random_step(edit rng)) + [Step.list, :dump(:path([]))]
  })

  with_base(model.source_of(base), () => {
    calls = concurrency_check.merge(tasks.map_index(3, i => {
      scripts[i].map(
        step => concurrency_check.call(step, Timing {}, each => send("shell-{i}", each.command()))
      )
    }))

    expect calls.all(call => call.result is not none)
    expect concurrency_check.find_violation(Model { base }, calls, (edit state, call) => {
      expected = state.reply(call.request) catch _ { return false }
      call.result == expected
    }) is none
  })
}

test "a shell may send all of its commands before it reads a large reply" with scenarios {
  with_server(() => {
    source = "/ \{ firmware = \"{"x".repeat(500_000)}\"; };"
    expect load("a", "first", source) == ok
    tree = send("a", "dump\n")
    expect tree.size > 500_000

    replies = send("a", "dump\nload second\n{source}\n.\nlist\n")
    expect replies.strip_prefix(tree) == ok + "ok\nfirst\nsecond\n.\n"
  })
}

test "quit closes the connection, and so does a line that isn't a command" with scenarios {
  with_server(() => {
    goodbye = write_bytes("a", "quit\ndump\n", 1s)
    expect goodbye.bytes() == "ok\n.\n" and goodbye.is_closed()

    complaint = write_bytes("b", "lod x\ndump\n", 1s)
    expect complaint.bytes().starts_with("error: not a command") and complaint.is_closed()
    expect complaint.bytes().utf8_lossy().lines().size == 2
    expect complaint.bytes().contains("replace NAME") and complaint.bytes().contains("show NAME")

    expect send("c", "x".repeat(9000)) == "error: the line is too long\n.\n"
  })
}

test "a silent shell is dropped after an hour, or five minutes into a load" with scenarios {
  (opening, limit) = each(("list\n", 1h), ("load a\n/ \{ half \{ }; };\n", 5m))
  with_server(() => {
    _ = send("a", opening)
    expect not write_bytes("a", "", limit - 10s).is_closed()
    expect write_bytes("a", "", 20s).is_closed()
    expect send("b", "list\n") == ok
  })
}

test "a shell has a minute to start reading a large reply" with scenarios {
  (pause, is_whole) = each((50s, true), (70s, false))
  with_server(() => {
    expect load("a", "large", "/ \{ firmware = \"{"x".repeat(500_000)}\"; };") == ok
    tree = send("a", "dump\n")
    expect write_bytes_until("a", "dump\n", 0s, _ => true).bytes().is_empty()
    _ = write_bytes("b", "", pause)
    expect (send("a", "") == tree) == is_whole
  })
}

test "a shutdown doesn't wait for an idle client" with scenarios {
  with_server(() => {
    expect send("a", "dump\n").starts_with("ok\n")
    since = checkpoint()
    send_sigterm()
    expect since.exit_codes() == [0]
    expect checkpoint().at - since.at < 1000
  })
}
