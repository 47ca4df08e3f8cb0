// Several shells at once. `simulate(only: [], …)` has no faults, and changes just the order of the
// server's tasks.
import concurrency_check { Timing }
import random
import tasks
import server/scenarios
import /src/main { load, moved_camera, ok, send, sensor, with_base, with_camera, with_server }
import /src/model { Model, Step }

test "of the shells that claim one label at once, just one gets it" with scenarios {
  with_server(() => {
    replies = simulate(only: [], () => {
      tasks.map_index(3, i => load("shell-{i}", "o{i}", "/ \{ led: led@{i} \{ }; };"))
    })

    expect replies.count(reply => reply == ok) == 1
    winner = replies.find(ok) else panic("one load succeeded")
    expect send("a", "list\n") == "ok\no{winner}\n.\n"
    expect send("a", "dump\n").count("led@") == 1
  })
}

test "when an unload races a load that references it, just one of them succeeds" with scenarios {
  with_server(() => {
    expect load("a", "sensor", sensor) == ok
    requests = ["unload sensor\n", "load alarm\n/ \{ source = <&temp>; };\n.\n", "dump\n"]
    replies = simulate(only: [], () => tasks.map_index(3, i => send("shell-{i}", requests[i])))
    if replies[0] == ok {
      expect replies[1] == "refused: there is no label temp\n.\n"
      expect send("a", "list\n") == ok
    } else {
      expect replies[0] == "refused: it's referenced by alarm\n.\n" and replies[1] == ok
      expect send("a", "list\n") == "ok\nsensor\nalarm\n.\n"
    }

    expect replies[2].contains("temp:") or not replies[2].contains("&temp")
  })
}

test "shells that race a replace meet the old text or the new, and nothing between" with scenarios {
  with_camera(() => {
    before = send("a", "dump\n")
    requests = [
      "replace cam\n{moved_camera}\n.\n",
      "load probe\n&\{/soc/i2c@2000/camera@10} \{ };\n.\n",
      "dump\n",
    ]
    replies = simulate(only: [], () => tasks.map_index(3, i => send("shell-{i}", requests[i])))
    missing = "there is no node /soc/i2c@2000/camera@10\n.\n"
    if replies[0] == ok {
      expect replies[1] == "refused: {missing}"
    } else {
      expect replies[0] == "refused: it would break probe\nprobe: {missing}" and replies[1] == ok
    }

    expect replies[2] == before or replies[2] == send("a", "dump\n")
  })
}

test "shells that work at once get the replies of some one-at-a-time order" (seed: u64)
    with scenarios {
  var rng = random.new(seed)
  base = model.random_base(edit rng)
  scripts = List.filled_by(3, _ => {
    List.filled_by(12, _ => model.random_step(edit rng)) + [Step.list, :dump(:path([]))]
  })

  with_base(model.source_of(base), () => {
    calls = concurrency_check.merge(tasks.map_index(3, i => {
      scripts[i].map(
        step => concurrency_check.call(step, Timing {}, each => send("shell-{i}", each.command()))
      )
    }))

    expect calls.all(call => call.result is not none)
    expect concurrency_check.find_violation(Model { base }, calls, (edit state, call) => {
      expected = state.reply(call.request) catch _ { return false }
      call.result == expected
    }) is none
  })
}
