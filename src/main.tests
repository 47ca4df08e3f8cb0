// These tests run the real main on a simulated network and clock, so a wait takes no time and a
// race can be repeated.
import server/scenarios { checkpoint, send_sigterm, write_bytes }

const board_source: [u8] = embed "../examples/board.dts"

fn with_server(scenario: fn()) {
  scenarios.run(
    main,
    settings: ["--listen", "127.0.0.1:8090", "--base", "board.dts"],
    files: [("board.dts", board_source)],
    scenario,
  )
}

// Sends text on the named connection, which stays open, and returns what arrives within a second.
fn send(connection: Str, text: Str) -> Text {
  write_bytes(connection, text, 1s).bytes().utf8_lossy()
}

test "with no base, the tree starts as an empty root" with scenarios {
  scenarios.run(main, settings: ["--listen", "127.0.0.1:8090"], () => {
    expect send("a", "\r\ndump\r\n") == "ok\n/ \{\n};\n.\n"
  })
}

test "a subtree is dumped by its path or its label" with scenarios {
  with_server(() => {
    bus = "ok\ni2c0: i2c@2000 \{\n\tstatus = \"disabled\";\n};\n.\n"
    expect send("a", "dump /soc/i2c@2000\n") == bus
    expect send("a", "dump &i2c0\n") == bus
    expect send("a", "dump /soc/spi\n") == "error: there is no node /soc/spi\n.\n"
    expect send("a", "dump soc\n") == "error: expected a /path or a &label\n.\n"
  })
}

test "a base tree that breaks a rule stops the server from starting" with scenarios {
  (source, reason) = each(
    (`/ { p = <&gone>; };`, "there is no label gone"),
    (`/ { a: x { }; a: y { }; };`, "the label a is already on /x"),
    (`/ {`, "expected a property"),
  )
  scenarios.run(main, autostart: false, files: [("board.dts", source.bytes)], () => {
    since = checkpoint()
    scenarios.start(["--listen", "127.0.0.1:8090", "--base", "board.dts"])
    expect since.exit_codes() == [2] and since.was_logged(reason)
  })
}

test "quit closes the connection, and so does a line that isn't a command" with scenarios {
  with_server(() => {
    goodbye = write_bytes("a", "quit\ndump\n", 1s)
    expect goodbye.bytes() == "ok\n.\n" and goodbye.is_closed()

    complaint = write_bytes("b", "lod x\ndump\n", 1s)
    expect complaint.bytes().starts_with("error: not a command") and complaint.is_closed()
    expect complaint.bytes().utf8_lossy().lines().size == 2

    expect send("c", "x".repeat(9000)) == "error: the line is too long\n.\n"
  })
}

test "a shutdown doesn't wait for an idle client" with scenarios {
  with_server(() => {
    expect send("a", "dump\n").starts_with("ok\n")
    since = checkpoint()
    send_sigterm()
    expect since.exit_codes() == [0]
    expect checkpoint().at - since.at < 1000
  })
}
