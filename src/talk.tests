// Work takes no time in a scene, so these tests put a slow owner behind the real connections.
import server/scenarios { write_bytes }

const work_time = 10s

fn main_with_slow_owner() -> u8 {
  with Requests = mailbox.new() {
    _ = listener.serve(
      "127.0.0.1",
      8090,
      options,
      _ => {},
      connection => handle_connection(edit connection),
      send_goodbye,
      background: () => mailbox.serve(Requests, request => {
        _ = tasks.sleep(work_time)
        protocol.ok("{request.summary()}\n")
      }),
    )
  }

  0
}

test "a reply doesn't wait for the commands that were sent after it" with scenarios {
  scenarios.run(main_with_slow_owner, () => {
    var unsent = "load a\n.\nwhy a\nlist\ndump /\nunload a\n"
    for summary in ["load a", "why a", "list", "dump /", "unload a"] {
      expect write_bytes("shell", unsent, work_time + 1s).bytes() == "ok\n{summary}\n.\n"
      unsent.clear()
    }
  })
}
