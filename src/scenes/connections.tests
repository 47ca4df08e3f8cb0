// Command lines, timeouts, the port and shutdown.
import server/scenarios { checkpoint, send_sigterm, write_bytes, write_bytes_until }
import /src/main { load, ok, send, with_server }

test "quit closes the connection, and so does a line that isn't a command" with scenarios {
  with_server(() => {
    goodbye = write_bytes("a", "quit\ndump\n", 1s)
    expect goodbye.bytes() == "ok\n.\n" and goodbye.is_closed()

    complaint = write_bytes("b", "lod x\ndump\n", 1s)
    expect complaint.bytes().starts_with("error: not a command") and complaint.is_closed()
    expect complaint.bytes().utf8_lossy().lines().size == 2
    expect complaint.bytes().contains("replace NAME") and complaint.bytes().contains("show NAME")

    expect send("c", "x".repeat(9000)) == "error: the line is too long\n.\n"
  })
}

test "a command may have any spacing, but no other case or number of words" with scenarios {
  with_server(() => {
    expect send("a", "  load \t a  \n/ \{ };\n.\n") == ok
    for at, line in ["why", "load b c", "LIST"] {
      reply = write_bytes("shell-{at}", "{line}\nunload a\n", 1s)
      expect reply.bytes().starts_with("error: not a command") and reply.is_closed()
      expect reply.bytes().utf8_lossy().lines()[1..] == ["."]
    }

    expect send("a", "list\n") == "ok\na\n.\n"
  })
}

test "a shell may send all of its commands before it reads a large reply" with scenarios {
  with_server(() => {
    source = "/ \{ firmware = \"{"x".repeat(500_000)}\"; };"
    expect load("a", "first", source) == ok
    tree = send("a", "dump\n")
    expect tree.size > 500_000

    replies = send("a", "dump\nload second\n{source}\n.\nlist\n")
    expect replies.strip_prefix(tree) == ok + "ok\nfirst\nsecond\n.\n"
  })
}

test "a shell has a minute to start reading a large reply" with scenarios {
  (pause, is_whole) = each((50s, true), (70s, false))
  with_server(() => {
    expect load("a", "large", "/ \{ firmware = \"{"x".repeat(500_000)}\"; };") == ok
    tree = send("a", "dump\n")
    expect write_bytes_until("a", "dump\n", 0s, _ => true).bytes().is_empty()
    _ = write_bytes("b", "", pause)
    expect (send("a", "") == tree) == is_whole
  })
}

test "a silent shell is dropped after an hour, or five minutes into a load" with scenarios {
  (opening, limit) = each(("list\n", 1h), ("load a\n/ \{ half \{ }; };\n", 5m))
  with_server(() => {
    _ = send("a", opening)
    expect not write_bytes("a", "", limit - 10s).is_closed()
    expect write_bytes("a", "", 20s).is_closed()
    expect send("b", "list\n") == ok
  })
}

test "a second server on the same port stops, and leaves the first running" with scenarios {
  with_server(() => {
    expect scenarios.run_command("--listen 127.0.0.1:8090").exit_code == 1
    expect send("a", "list\n") == ok
  })
}

test "a shutdown doesn't wait for an idle client" with scenarios {
  with_server(() => {
    expect send("a", "dump\n").starts_with("ok\n")
    since = checkpoint()
    send_sigterm()
    expect since.exit_codes() == [0]
    expect checkpoint().at - since.at < 1000
  })
}
