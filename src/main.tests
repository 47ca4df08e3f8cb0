// These tests run the real main on a simulated network and clock, so a wait takes no time and a
// race can be repeated.
import concurrency_check { Timing }
import random
import server/scenarios { checkpoint, close, send_sigterm, write_bytes, write_bytes_until }
import ./helpers { flat }
import ./model { Model, Step }

pub const board_source: [u8] = embed "../examples/board.dts"

pub const base_name = base_layer
pub const sensor = `&i2c0 { status = "okay"; temp: sensor@48 { alert = <&gpio0 17>; }; };`
pub const alarm = `/ { alarm { source = <&gpio0>; }; };`
pub const moved_camera = `&i2c0 { cam: camera@1a { reg = <0x1a>; port { }; }; };`

pub const ok = "ok\n.\n"

const settings: List<Text> = ["--listen", "127.0.0.1:8090", "--base", "board.dts"]

pub fn with_base(source: [u8], scenario: fn()) {
  scenarios.run(main, settings: settings, files: [("board.dts", source)], scenario)
}

pub fn with_server(scenario: fn()) { with_base(board_source, scenario) }

// Starts a server with three overlays, each of which builds on the one before.
pub fn with_camera(scenario: fn()) {
  with_server(() => {
    expect load("a", "cam", `&i2c0 { cam: camera@10 { reg = <0x10>; port { }; }; };`) == ok
    expect load("a", "isp", `&cam { port { link: endpoint { }; }; };`) == ok
    expect load("a", "tune", `&link { lanes = <2>; };`) == ok
    scenario()
  })
}

// Sends text on the named connection, which stays open, and returns what arrives within a second.
pub fn send(connection: Str, text: Str) -> Text {
  write_bytes(connection, text, 1s).bytes().utf8_lossy()
}

pub fn load(connection: Str, name: Str, source: Str) -> Text {
  send(connection, "load {name}\n{source}\n.\n")
}

pub fn replace_with(connection: Str, name: Str, source: Str) -> Text {
  send(connection, "replace {name}\n{source}\n.\n")
}

// All that a shell can see of the board.
fn snapshot() -> Text {
  listing = send("a", "list\n")
  lines = listing.lines()
  shows = lines[1..lines.size - 1].map(name => "show {name}\n").join("")
  listing + send("a", "dump\n{shows}")
}

// The request is refused for this reason, the refusal is logged, and nothing changes.
pub fn expect_refusal(request: Str, reason: Str) {
  [command, name, ..] = request.words().list() else panic("the request names an overlay")
  before = snapshot()
  since = checkpoint()
  expect send("a", request) == "refused: {reason}\n.\n"

  headline = as_logged(reason.cut('\n').0)
  expect since.was_logged("{command} refused overlay=\"{name}\" reason=\"{headline}\"")
  expect snapshot() == before
}

pub fn expect_refused_base(source: [u8], reason: Str) {
  scenarios.run(main, autostart: false, files: [("board.dts", source)], () => {
    since = checkpoint()
    scenarios.start(settings)
    expect since.exit_codes() == [2] and since.was_logged(as_logged(reason))
  })
}

fn as_logged(text: Str) -> Text { text.replace("\"", `\x22`) }

test "a subtree is dumped by its path or its label" with scenarios {
  with_server(() => {
    bus = "ok\ni2c0: i2c@2000 \{\n\tstatus = \"disabled\";\n};\n.\n"
    expect send("a", "dump /soc/i2c@2000\n") == bus
    expect send("a", "dump &i2c0\n") == bus
    expect send("a", "dump /soc/spi\n") == "error: there is no node /soc/spi\n.\n"
    expect send("a", "dump soc\n") == "error: expected a /path or a &label\n.\n"
  })
}

test "a subtree is dumped by a path that's pasted from a dump" with scenarios {
  with_server(() => {
    expect send("a", "dump &\{/soc/i2c@2000}\n") == send("a", "dump /soc/i2c@2000\n")
    expect send("a", "dump &\{/}\n") == send("a", "dump\n")
    expect send("a", "dump &\{/nope}\n") == "error: there is no node /nope\n.\n"
    expect send("a", "dump &\{/soc\n") == "error: expected a /path or a &label\n.\n"
  })
}

test "a load is logged, is seen by other shells, and outlasts its connection" with scenarios {
  with_server(() => {
    since = checkpoint()
    expect load("a", "sensor", sensor) == ok
    expect since.was_logged(`loaded overlay="sensor"`)
    close("a")

    expect load("b", "empty", "//") == ok
    expect send("b", "list\n") == "ok\nsensor\nempty\n.\n"
    expect flat(send("b", "dump &i2c0\n"))
      == `ok i2c0: i2c@2000 { status = "okay"; temp: sensor@48 { alert = <&gpio0 0x11>; }; }; .`
  })
}

test "a refused load says why, is logged, and changes nothing" with scenarios {
  (name, source, reason) = each(
    ("sensor", "//", "an overlay of that name is already loaded"),
    (".", "", "that isn't a valid name for an overlay"),
    ("b", `/ { n { }; p = <&gone>; };`, "there is no label gone"),
    ("b", `/ { n { }; }; &gone { };`, "there is no node &gone"),
    ("typo", `/ { fan { p = <&{/soc/gpio@100/bank}>; }; };`, "there is no node /soc/gpio@100/bank"),
    ("b", `/ { p = <&{soc}>; };`, "line 1, column 12: expected a path"),
    ("b", `/ { p = &{/soc/}; };`, "line 1, column 11: expected a path"),
    ("b", `/ { temp: n { }; };`, "the label temp is already on /soc/i2c@2000/sensor@48"),
    ("b", "/ \{\n= };", "line 2, column 1: expected a property, a node or }"),
  )
  with_server(() => {
    expect load("a", "sensor", sensor) == ok
    expect_refusal("load {name}\n{source}\n.\n", reason)
  })
}

test "an unfinished overlay holds up nobody, and is dropped with its connection" with scenarios {
  with_server(() => {
    expect send("a", "load sensor\n{sensor}\n") == ""
    expect load("b", "other", "//") == ok
    close("a")
    expect send("b", "list\n") == "ok\nother\n.\n"
  })
}

// With `only: []` there are no faults, and just the order of the server's tasks changes.
test "of the shells that claim one label at once, just one gets it" with scenarios {
  with_server(() => {
    replies = simulate(only: [], () => {
      tasks.map_index(3, i => load("shell-{i}", "o{i}", "/ \{ led: led@{i} \{ }; };"))
    })

    expect replies.count(reply => reply == ok) == 1
    winner = replies.find(ok) else panic("one load succeeded")
    expect send("a", "list\n") == "ok\no{winner}\n.\n"
    expect send("a", "dump\n").count("led@") == 1
  })
}

test "an unload is refused until the later overlays that reference it are gone" with scenarios {
  with_server(() => {
    untouched = send("a", "dump\n")
    expect load("a", "sensor", sensor) == ok
    expect load("b", "alarm", `/ { alarm { source = <&temp>; }; };`) == ok
    expect load("b", "unrelated", `&gpio0 { used; };`) == ok
    expect load("c", "tuning", `&{/soc/i2c@2000/sensor@48} { rate = <4>; };`) == ok

    expect_refusal("unload sensor\n", "it's referenced by alarm, tuning")
    expect send("b", "why sensor\n").lines() == [
      "ok",
      "alarm references label temp",
      "alarm references node /soc/i2c@2000/sensor@48",
      "tuning references node /soc/i2c@2000/sensor@48",
      ".",
    ]

    since = checkpoint()
    expect send("a", "unload alarm\nunload sensor\n")
      == ok + "refused: it's referenced by tuning\n.\n"
    expect send("a", "unload tuning\nwhy sensor\nunload sensor\nunload unrelated\n") == ok.repeat(4)
    expect since.was_logged(`unloaded overlay="sensor"`)
    expect send("a", "dump\n") == untouched
  })
}

test "the log names every overlay that's in the way of an unload or a replace" with scenarios {
  with_server(() => {
    expect load("a", "sensor", sensor) == ok
    users: List<Text> = List.filled_by(60, number => "temperature-alarm-{number}")
    for user in users { expect load("a", user, `&temp { };`) == ok }

    expect_refusal("unload sensor\n", "it's referenced by {users.join(", ")}")

    reasons = users.map(user => "\n{user}: there is no node &temp").join("")
    expect_refusal("replace sensor\n//\n.\n", "it would break {users.join(", ")}{reasons}")
  })
}

test "only a loaded overlay can be unloaded or asked about" with scenarios {
  name = each("sensor", base_layer)
  with_server(() => {
    expect send("a", "unload {name}\n") == "refused: no overlay of that name is loaded\n.\n"
    expect send("a", "why {name}\n") == "error: no overlay of that name is loaded\n.\n"
    expect send("a", "show {name}\n") == "error: no overlay of that name is loaded\n.\n"
  })
}

test "show gives an overlay's lines as they were sent, with plain line feeds" with scenarios {
  lines = each("//\n", "\n//\n\n", "/* é\n. \n..\n*/\n\n\t{sensor}  // as it was\n\n")
  with_server(() => {
    expect send("a", "load sensor\n{lines}.\n".replace("\n", each("\n", "\r\n"))) == ok
    expect send("b", "show sensor\n") == "ok\n{lines}.\n"
  })
}

test "why counts the references that it doesn't spell out" with scenarios {
  with_server(() => {
    nodes = `/ { a { }; b { }; c { }; d { }; e { }; f { }; g { }; };`
    expect load("a", "first", nodes) == ok and load("a", "second", nodes) == ok
    expect send("a", "why first\n").ends_with("node /e\nsecond references 2 more\n.\n")
  })
}

test "when an unload races a load that references it, just one of them succeeds" with scenarios {
  with_server(() => {
    expect load("a", "sensor", sensor) == ok
    requests = ["unload sensor\n", "load alarm\n/ \{ source = <&temp>; };\n.\n", "dump\n"]
    replies = simulate(only: [], () => tasks.map_index(3, i => send("shell-{i}", requests[i])))
    if replies[0] == ok {
      expect replies[1] == "refused: there is no label temp\n.\n"
      expect send("a", "list\n") == ok
    } else {
      expect replies[0] == "refused: it's referenced by alarm\n.\n" and replies[1] == ok
      expect send("a", "list\n") == "ok\nsensor\nalarm\n.\n"
    }

    expect replies[2].contains("temp:") or not replies[2].contains("&temp")
  })
}

const camera_list = "ok\ncam\nisp\ntune\n.\n"

test "a replace keeps its place and is logged, and later overlays follow its label" with scenarios {
  with_camera(() => {
    since = checkpoint()
    expect replace_with("a", "cam", moved_camera) == ok
    expect since.was_logged(`replaced overlay="cam"`)
    expect send("a", "list\n") == camera_list
    expect send("a", "show cam\n") == "ok\n{moved_camera}\n.\n"
    expect send("a", "dump /soc/i2c@2000/camera@10\n")
      == "error: there is no node /soc/i2c@2000/camera@10\n.\n"
    expect send("a", "unload cam\n") == "refused: it's referenced by isp\n.\n"
    expect send("a", "dump &cam\n").lines() == [
      "ok",
      "cam: camera@1a \{",
      "\treg = <0x1a>;",
      "\tport \{",
      "\t\tlink: endpoint \{",
      "\t\t\tlanes = <0x2>;",
      "\t\t};",
      "\t};",
      "};",
      ".",
    ]
  })
}

test "a replace that would break later overlays names them, and changes nothing" with scenarios {
  source = `&i2c0 { cam: camera@1a { }; };`
  reason = """
    it would break isp, tune
    isp: there is no node /soc/i2c@2000/camera@1a/port
    tune: there is no node &link
    """
  with_camera(() => expect_refusal("replace cam\n{source}\n.\n", reason))
}

test "a replace can break an overlay that gives a path, or whose label it takes" with scenarios {
  with_camera(() => {
    expect load("a", "probe", `&{/soc/i2c@2000/camera@10} { status = "okay"; };`) == ok
    expect load("a", "led", `/ { act: led { }; };`) == ok
    source = `&i2c0 { cam: camera@1a { port { }; }; act: flash@30 { }; };`
    expect replace_with("a", "cam", source).lines() == [
      "refused: it would break probe, led",
      "probe: there is no node /soc/i2c@2000/camera@10",
      "led: the label act is already on /soc/i2c@2000/flash@30",
      ".",
    ]
  })
}

test "a replace whose own text or name is wrong says why, and is logged" with scenarios {
  (name, source, reason) = each(
    ("cam", `&i2c0 { cam: camera@10 { remote = <&link>; port { }; }; };`, "there is no label link"),
    ("cam", `&link { };`, "there is no node &link"),
    ("nope", `/ { };`, "no overlay of that name is loaded"),
    (base_layer, `/ { };`, "no overlay of that name is loaded"),
    ("nope", "/ \{\n= };", "line 2, column 1: expected a property, a node or }"),
  )
  with_camera(() => {
    expect_refusal("replace {name}\n{source}\n.\n", reason)
    expect send("a", "list\n") == camera_list
    expect send("a", "show nope\n") == "error: no overlay of that name is loaded\n.\n"
  })
}

test "after a replace, later values still win and references are worked out afresh" with scenarios {
  with_camera(() => {
    expect load("a", "slow", `&i2c0 { clock-frequency = <100000>; };`) == ok
    expect load("a", "fast", `&i2c0 { clock-frequency = <400000>; eeprom@50 { }; };`) == ok
    expect send("a", "why slow\n") == ok
    expect replace_with("a", "slow", `&i2c0 { clock-frequency = <50000>; eeprom@50 { }; };`) == ok
    expect send("a", "dump &i2c0\n").contains("clock-frequency = <0x61a80>;")
    expect send("a", "unload slow\n") == "refused: it's referenced by fast\n.\n"

    expect send("a", "unload fast\n") == ok
    bus = send("a", "dump &i2c0\n")
    expect bus.contains("clock-frequency = <0xc350>;") and bus.contains("eeprom@50")
  })
}

test "a label that a later overlay repeats has to stay" with scenarios {
  with_camera(() => {
    expect load("a", "again", `&i2c0 { cam: camera@10 { }; };`) == ok
    expect send("a", "unload tune\nunload isp\n") == ok + ok
    expect replace_with("a", "cam", `&i2c0 { camera@10 { }; };`)
      == "refused: it would break again\nagain: there is no label cam\n.\n"

    expect send("a", "unload again\n") == ok
    expect replace_with("a", "cam", `&i2c0 { camera@10 { }; };`) == ok
  })
}

test "an overlay may be emptied once those that built on it are gone" with scenarios {
  with_camera(() => {
    expect send("a", "unload tune\nunload isp\nreplace cam\n// off\n.\n") == ok.repeat(3)
    expect send("a", "list\nshow cam\n") == "ok\ncam\n.\nok\n// off\n.\n"
    emptied = send("a", "dump\n")
    expect send("a", "unload cam\ndump\n") == ok + emptied
  })
}

test "a text with only a comment or an empty root empties an overlay" with scenarios {
  source = each("// off for now", "/**/", `/ { };`)
  with_server(() => {
    untouched = send("a", "dump\n")
    expect load("a", "alarm", alarm) == ok
    expect replace_with("a", "alarm", source) == ok
    expect send("a", "dump\n") == untouched
    expect send("a", "list\nshow alarm\n") == "ok\nalarm\n.\nok\n{source}\n.\n"
  })
}

test "one shell can send back the text that another shell's replace left" with scenarios {
  lines = "// four lanes\n\n&link \{ lanes = <4>; };\n"
  with_camera(() => {
    expect send("b", "replace tune\n{lines}.\n".replace("\n", "\r\n")) == ok
    expect send("a", "show tune\n") == "ok\n{lines}.\n"
    before = send("a", "dump\n")
    expect send("a", "replace tune\n{lines}.\n") == ok
    expect send("a", "dump\n") == before and before.contains("lanes = <0x4>;")
  })
}

test "of two shells that edit one overlay, the last to replace it wins, whole" with scenarios {
  with_server(() => {
    expect load("a", "t", `/{x=<1>;y=<1>;};`) == ok
    for shell in ["a", "b"] {
      expect send(shell, "show t\n") == "ok\n/\{x=<1>;y=<1>;};\n.\n"
    }

    expect replace_with("a", "t", `/{x=<2>;y=<1>;};`) == ok
    expect replace_with("b", "t", `/{x=<1>;y=<2>;};`) == ok
    expect send("a", "show t\n") == "ok\n/\{x=<1>;y=<2>;};\n.\n"
    expect flat(send("a", "dump\n")).contains("x = <0x1>; y = <0x2>;")
  })
}

test "an unfinished replace leaves the old text in place" with scenarios {
  with_camera(() => {
    before = send("b", "dump\nshow cam\n")
    expect send("a", "replace cam\n{moved_camera}\n") == ""
    expect send("b", "dump\nshow cam\n") == before
    close("a")
    expect send("b", "dump\nshow cam\n") == before
  })
}

test "shells that race a replace meet the old text or the new, and nothing between" with scenarios {
  with_camera(() => {
    before = send("a", "dump\n")
    requests = [
      "replace cam\n{moved_camera}\n.\n",
      "load probe\n&\{/soc/i2c@2000/camera@10} \{ };\n.\n",
      "dump\n",
    ]
    replies = simulate(only: [], () => tasks.map_index(3, i => send("shell-{i}", requests[i])))
    missing = "there is no node /soc/i2c@2000/camera@10\n.\n"
    if replies[0] == ok {
      expect replies[1] == "refused: {missing}"
    } else {
      expect replies[0] == "refused: it would break probe\nprobe: {missing}" and replies[1] == ok
    }

    expect replies[2] == before or replies[2] == send("a", "dump\n")
  })
}

test "a path among cells is dumped as it was written, though its node has a label" with scenarios {
  source = `&i2c0 { sensor@48 { interrupt-parent = <&{/soc/gpio@1000}>; `
    + `alert-gpios = <&gpio0 17 0 &{/soc/gpio@1000} 18 0>; }; };`
  with_server(() => {
    untouched = send("a", "dump\n")
    expect load("a", "temp", source) == ok
    expect send("a", "dump /soc/i2c@2000/sensor@48\n").lines() == [
      "ok",
      "sensor@48 \{",
      "\t" + `interrupt-parent = <&{/soc/gpio@1000}>;`,
      "\t" + `alert-gpios = <&gpio0 0x11 0x0 &{/soc/gpio@1000} 0x12 0x0>;`,
      "};",
      ".",
    ]
    expect send("a", "unload temp\ndump\n") == ok + untouched
  })
}

test "a path may be a part by itself, and lead to the root or a node further down" with scenarios {
  source = `/ { chosen { stdout-path = &{/soc/uart@3000}; top = "a", &{/}, <&{/}>; }; }; `
    + `&{/soc} { uart@3000 { }; };`
  with_server(() => {
    expect load("a", "console", source) == ok
    expect send("a", "dump /chosen\n").lines() == [
      "ok",
      "chosen \{",
      "\t" + `stdout-path = &{/soc/uart@3000};`,
      "\t" + `top = "a", &{/}, <&{/}>;`,
      "};",
      ".",
    ]
  })
}

test "a path in a string needn't lead anywhere" with scenarios {
  with_server(() => {
    expect load("a", "typo", `/ { fan { p = "/soc/gpio@100/bank"; }; };`) == ok
  })
}

test "a replace may put a path in place of a label" with scenarios {
  with_server(() => {
    expect load("a", "bus", `/ { bus = <&i2c0>; };`) == ok
    expect replace_with("a", "bus", `/ { bus = <&{/soc/i2c@2000}>; };`) == ok
    expect send("a", "dump\n").contains(`bus = <&{/soc/i2c@2000}>;`)
  })
}

test "a path in a value keeps its nodes from going, even while it's hidden" with scenarios {
  endpoint = "/soc/i2c@2000/camera@10/port/endpoint"
  with_camera(() => {
    expect send("a", "unload tune\n") == ok
    expect load("a", "csi", "/ \{ remote = <&\{{endpoint}}>; };") == ok
    expect load("a", "hide", each("//", `/ { remote; };`)) == ok
    expect send("a", "unload isp\n") == "refused: it's referenced by csi\n.\n"
    expect send("a", "unload cam\n") == "refused: it's referenced by isp, csi\n.\n"
    expect send("a", "why isp\n") == "ok\ncsi references node {endpoint}\n.\n"
    expect replace_with("a", "cam", moved_camera)
      == "refused: it would break csi\ncsi: there is no node {endpoint}\n.\n"

    // It doesn't need the node's label.
    expect replace_with("a", "isp", `&cam { port { endpoint { }; }; };`) == ok
    expect send("a", "unload csi\nunload isp\nunload cam\n") == ok.repeat(3)
  })
}

test "shells that work at once get the replies of some one-at-a-time order" (seed: u64)
    with scenarios {
  var rng = random.new(seed)
  base = model.random_base(edit rng)
  scripts = List.filled_by(3, _ => {
    List.filled_by(12, _ => model.random_step(edit rng)) + [Step.list, :dump(:path([]))]
  })

  with_base(model.source_of(base), () => {
    calls = concurrency_check.merge(tasks.map_index(3, i => {
      scripts[i].map(
        step => concurrency_check.call(step, Timing {}, each => send("shell-{i}", each.command()))
      )
    }))

    expect calls.all(call => call.result is not none)
    expect concurrency_check.find_violation(Model { base }, calls, (edit state, call) => {
      expected = state.reply(call.request) catch _ { return false }
      call.result == expected
    }) is none
  })
}

test "a shell may send all of its commands before it reads a large reply" with scenarios {
  with_server(() => {
    source = "/ \{ firmware = \"{"x".repeat(500_000)}\"; };"
    expect load("a", "first", source) == ok
    tree = send("a", "dump\n")
    expect tree.size > 500_000

    replies = send("a", "dump\nload second\n{source}\n.\nlist\n")
    expect replies.strip_prefix(tree) == ok + "ok\nfirst\nsecond\n.\n"
  })
}

test "quit closes the connection, and so does a line that isn't a command" with scenarios {
  with_server(() => {
    goodbye = write_bytes("a", "quit\ndump\n", 1s)
    expect goodbye.bytes() == "ok\n.\n" and goodbye.is_closed()

    complaint = write_bytes("b", "lod x\ndump\n", 1s)
    expect complaint.bytes().starts_with("error: not a command") and complaint.is_closed()
    expect complaint.bytes().utf8_lossy().lines().size == 2
    expect complaint.bytes().contains("replace NAME") and complaint.bytes().contains("show NAME")

    expect send("c", "x".repeat(9000)) == "error: the line is too long\n.\n"
  })
}

test "a silent shell is dropped after an hour, or five minutes into a load" with scenarios {
  (opening, limit) = each(("list\n", 1h), ("load a\n/ \{ half \{ }; };\n", 5m))
  with_server(() => {
    _ = send("a", opening)
    expect not write_bytes("a", "", limit - 10s).is_closed()
    expect write_bytes("a", "", 20s).is_closed()
    expect send("b", "list\n") == ok
  })
}

test "a shell has a minute to start reading a large reply" with scenarios {
  (pause, is_whole) = each((50s, true), (70s, false))
  with_server(() => {
    expect load("a", "large", "/ \{ firmware = \"{"x".repeat(500_000)}\"; };") == ok
    tree = send("a", "dump\n")
    expect write_bytes_until("a", "dump\n", 0s, _ => true).bytes().is_empty()
    _ = write_bytes("b", "", pause)
    expect (send("a", "") == tree) == is_whole
  })
}

test "a shutdown doesn't wait for an idle client" with scenarios {
  with_server(() => {
    expect send("a", "dump\n").starts_with("ok\n")
    since = checkpoint()
    send_sigterm()
    expect since.exit_codes() == [0]
    expect checkpoint().at - since.at < 1000
  })
}
