// These tests run the real main on a simulated network and clock, so a wait takes no time and a
// race can be repeated.
import server/scenarios { checkpoint, send_sigterm, write_bytes }

fn with_server(scenario: fn()) {
  scenarios.run(main, settings: ["--listen", "127.0.0.1:8090"], scenario)
}

// Sends text on the named connection, which stays open, and returns what arrives within a second.
fn send(connection: Str, text: Str) -> Text {
  write_bytes(connection, text, 1s).bytes().utf8_lossy()
}

test "the tree starts as an empty root" with scenarios {
  with_server(() => { expect send("a", "\r\ndump\r\n") == "ok\n/ \{\n};\n.\n" })
}

test "quit closes the connection, and so does a line that isn't a command" with scenarios {
  with_server(() => {
    goodbye = write_bytes("a", "quit\ndump\n", 1s)
    expect goodbye.bytes() == "ok\n.\n" and goodbye.is_closed()

    complaint = write_bytes("b", "lod x\ndump\n", 1s)
    expect complaint.bytes().starts_with("error: not a command") and complaint.is_closed()
    expect complaint.bytes().utf8_lossy().lines().size == 2

    expect send("c", "x".repeat(9000)) == "error: the line is too long\n.\n"
  })
}

test "a shutdown doesn't wait for an idle client" with scenarios {
  with_server(() => {
    expect send("a", "dump\n").starts_with("ok\n")
    since = checkpoint()
    send_sigterm()
    expect since.exit_codes() == [0]
    expect checkpoint().at - since.at < 1000
  })
}
