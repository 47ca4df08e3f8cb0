// What the tests in scenes/ share. They run the real main on a simulated network and clock, so a
// wait takes no time and a race can be repeated.
import server/scenarios { checkpoint, write_bytes }

pub const board_source: [u8] = embed "../examples/board.dts"

pub const base_name = base_layer
pub const sensor = `&i2c0 { status = "okay"; temp: sensor@48 { alert = <&gpio0 17>; }; };`
pub const alarm = `/ { alarm { source = <&gpio0>; }; };`
pub const moved_camera = `&i2c0 { cam: camera@1a { reg = <0x1a>; port { }; }; };`

pub const ok = "ok\n.\n"

const settings: List<Text> = ["--listen", "127.0.0.1:8090", "--base", "board.dts"]

pub fn with_base(source: [u8], scenario: fn()) {
  scenarios.run(main, settings: settings, files: [("board.dts", source)], scenario)
}

pub fn with_server(scenario: fn()) { with_base(board_source, scenario) }

// Starts a server with three overlays, each of which builds on the one before.
pub fn with_camera(scenario: fn()) {
  with_server(() => {
    expect load("a", "cam", `&i2c0 { cam: camera@10 { reg = <0x10>; port { }; }; };`) == ok
    expect load("a", "isp", `&cam { port { link: endpoint { }; }; };`) == ok
    expect load("a", "tune", `&link { lanes = <2>; };`) == ok
    scenario()
  })
}

// Sends text on the named connection, which stays open, and returns what arrives within a second.
pub fn send(connection: Str, text: Str) -> Text {
  write_bytes(connection, text, 1s).bytes().utf8_lossy()
}

pub fn load(connection: Str, name: Str, source: Str) -> Text {
  send(connection, "load {name}\n{source}\n.\n")
}

pub fn replace_with(connection: Str, name: Str, source: Str) -> Text {
  send(connection, "replace {name}\n{source}\n.\n")
}

// All that a shell can see of the board.
fn snapshot() -> Text {
  listing = send("a", "list\n")
  lines = listing.lines()
  shows = lines[1..lines.size - 1].map(name => "show {name}\n").join("")
  listing + send("a", "dump\n{shows}")
}

// The request is refused for this reason, the refusal is logged, and nothing changes.
pub fn expect_refusal(request: Str, reason: Str) {
  [command, name, ..] = request.words().list() else panic("the request names an overlay")
  before = snapshot()
  since = checkpoint()
  expect send("a", request) == "refused: {reason}\n.\n"

  headline = as_logged(reason.cut('\n').0)
  expect since.was_logged("{command} refused overlay=\"{name}\" reason=\"{headline}\"")
  expect snapshot() == before
}

pub fn expect_refused_base(source: [u8], reason: Str) {
  scenarios.run(main, autostart: false, files: [("board.dts", source)], () => {
    since = checkpoint()
    scenarios.start(settings)
    expect since.exit_codes() == [2] and since.was_logged(as_logged(reason))
  })
}

fn as_logged(text: Str) -> Text { text.replace("\"", `\x22`) }
