// `unload` and `why`.
import server/scenarios { checkpoint }
import /src/main { base_name, expect_refusal, load, ok, send, sensor, with_server }

test "an unload is refused until the later overlays that reference it are gone" with scenarios {
  with_server(() => {
    untouched = send("a", "dump\n")
    expect load("a", "sensor", sensor) == ok
    expect load("b", "alarm", `/ { alarm { source = <&temp>; }; };`) == ok
    expect load("b", "unrelated", `&gpio0 { used; };`) == ok
    expect load("c", "tuning", `&{/soc/i2c@2000/sensor@48} { rate = <4>; };`) == ok

    expect_refusal("unload sensor\n", "it's referenced by alarm, tuning")
    expect send("b", "why sensor\n").lines() == [
      "ok",
      "alarm references label temp",
      "alarm references node /soc/i2c@2000/sensor@48",
      "tuning references node /soc/i2c@2000/sensor@48",
      ".",
    ]

    since = checkpoint()
    expect send("a", "unload alarm\nunload sensor\n")
      == ok + "refused: it's referenced by tuning\n.\n"
    expect send("a", "unload tuning\nwhy sensor\nunload sensor\nunload unrelated\n") == ok.repeat(4)
    expect since.was_logged(`unloaded overlay="sensor"`)
    expect send("a", "dump\n") == untouched
  })
}

test "the log names every overlay that's in the way of an unload or a replace" with scenarios {
  with_server(() => {
    expect load("a", "sensor", sensor) == ok
    users: List<Text> = List.filled_by(60, number => "temperature-alarm-{number}")
    for user in users { expect load("a", user, `&temp { };`) == ok }

    expect_refusal("unload sensor\n", "it's referenced by {users.join(", ")}")

    reasons = users.map(user => "\n{user}: there is no node &temp").join("")
    expect_refusal("replace sensor\n//\n.\n", "it would break {users.join(", ")}{reasons}")
  })
}

test "only a loaded overlay can be unloaded or asked about" with scenarios {
  name = each("sensor", base_name)
  with_server(() => {
    expect send("a", "unload {name}\n") == "refused: no overlay of that name is loaded\n.\n"
    expect send("a", "why {name}\n") == "error: no overlay of that name is loaded\n.\n"
    expect send("a", "show {name}\n") == "error: no overlay of that name is loaded\n.\n"
  })
}

test "why spells out five references for each overlay, labels first" with scenarios {
  five = `/ { a { }; b { }; c { }; }; &l { };`
  spelled = ["label l", "node /a", "node /b", "node /c", "node /d"]
  with_server(() => {
    expect load("a", "first", `/ { a { }; b { }; c { }; l: d { }; e { }; };`) == ok
    expect load("a", "five", five) == ok and load("a", "six", five + `&{/e} { };`) == ok
    lines = ["five", "six"].flat_map(user => spelled.map(what => "{user} references {what}\n"))
    expect send("a", "why first\n") == "ok\n{lines.join("")}six references 1 more\n.\n"
  })
}

test "why counts the references that it doesn't spell out" with scenarios {
  with_server(() => {
    nodes = `/ { a { }; b { }; c { }; d { }; e { }; f { }; g { }; };`
    expect load("a", "first", nodes) == ok and load("a", "second", nodes) == ok
    expect send("a", "why first\n").ends_with("node /e\nsecond references 2 more\n.\n")
  })
}
