// `replace`. What its text may hold is in texts.tests.
import server/scenarios { checkpoint, close }
import /src/helpers { flat }
import /src/main {
  alarm, base_name, expect_refusal, load, moved_camera, ok, replace_with, send, with_camera,
  with_server,
}

const camera_list = "ok\ncam\nisp\ntune\n.\n"

test "a replace keeps its place and is logged, and later overlays follow its label" with scenarios {
  with_camera(() => {
    since = checkpoint()
    expect replace_with("a", "cam", moved_camera) == ok
    expect since.was_logged(`replaced overlay="cam"`)
    expect send("a", "list\n") == camera_list
    expect send("a", "show cam\n") == "ok\n{moved_camera}\n.\n"
    expect send("a", "dump /soc/i2c@2000/camera@10\n")
      == "error: there is no node /soc/i2c@2000/camera@10\n.\n"
    expect send("a", "unload cam\n") == "refused: it's referenced by isp\n.\n"
    expect send("a", "dump &cam\n").lines() == [
      "ok",
      "cam: camera@1a \{",
      "\treg = <0x1a>;",
      "\tport \{",
      "\t\tlink: endpoint \{",
      "\t\t\tlanes = <0x2>;",
      "\t\t};",
      "\t};",
      "};",
      ".",
    ]
  })
}

test "after a replace, later values still win and references are worked out afresh" with scenarios {
  with_camera(() => {
    expect load("a", "slow", `&i2c0 { clock-frequency = <100000>; };`) == ok
    expect load("a", "fast", `&i2c0 { clock-frequency = <400000>; eeprom@50 { }; };`) == ok
    expect send("a", "why slow\n") == ok
    expect replace_with("a", "slow", `&i2c0 { clock-frequency = <50000>; eeprom@50 { }; };`) == ok
    expect send("a", "dump &i2c0\n").contains("clock-frequency = <0x61a80>;")
    expect send("a", "unload slow\n") == "refused: it's referenced by fast\n.\n"

    expect send("a", "unload fast\n") == ok
    bus = send("a", "dump &i2c0\n")
    expect bus.contains("clock-frequency = <0xc350>;") and bus.contains("eeprom@50")
  })
}

test "a text with only a comment or an empty root empties an overlay" with scenarios {
  source = each("// off for now", "/**/", `/ { };`)
  with_server(() => {
    untouched = send("a", "dump\n")
    expect load("a", "alarm", alarm) == ok
    expect replace_with("a", "alarm", source) == ok
    expect send("a", "dump\n") == untouched
    expect send("a", "list\nshow alarm\n") == "ok\nalarm\n.\nok\n{source}\n.\n"
  })
}

test "an overlay may be emptied once those that built on it are gone" with scenarios {
  with_camera(() => {
    expect send("a", "unload tune\nunload isp\nreplace cam\n// off\n.\n") == ok.repeat(3)
    expect send("a", "list\nshow cam\n") == "ok\ncam\n.\nok\n// off\n.\n"
    emptied = send("a", "dump\n")
    expect send("a", "unload cam\ndump\n") == ok + emptied
  })
}

test "one shell can send back the text that another shell's replace left" with scenarios {
  lines = "// four lanes\n\n&link \{ lanes = <4>; };\n"
  with_camera(() => {
    expect send("b", "replace tune\n{lines}.\n".replace("\n", "\r\n")) == ok
    expect send("a", "show tune\n") == "ok\n{lines}.\n"
    before = send("a", "dump\n")
    expect send("a", "replace tune\n{lines}.\n") == ok
    expect send("a", "dump\n") == before and before.contains("lanes = <0x4>;")
  })
}

test "of two shells that edit one overlay, the last to replace it wins, whole" with scenarios {
  with_server(() => {
    expect load("a", "t", `/{x=<1>;y=<1>;};`) == ok
    for shell in ["a", "b"] {
      expect send(shell, "show t\n") == "ok\n/\{x=<1>;y=<1>;};\n.\n"
    }

    expect replace_with("a", "t", `/{x=<2>;y=<1>;};`) == ok
    expect replace_with("b", "t", `/{x=<1>;y=<2>;};`) == ok
    expect send("a", "show t\n") == "ok\n/\{x=<1>;y=<2>;};\n.\n"
    expect flat(send("a", "dump\n")).contains("x = <0x1>; y = <0x2>;")
  })
}

test "a replace whose own text or name is wrong says why, and is logged" with scenarios {
  (name, source, reason) = each(
    ("cam", `&i2c0 { cam: camera@10 { remote = <&link>; port { }; }; };`, "there is no label link"),
    ("cam", `&link { };`, "there is no node &link"),
    ("nope", `/ { };`, "no overlay of that name is loaded"),
    (base_name, `/ { };`, "no overlay of that name is loaded"),
    ("nope", "/ \{\n= };", "line 2, column 1: expected a property, a node or }"),
  )
  with_camera(() => {
    expect_refusal("replace {name}\n{source}\n.\n", reason)
    expect send("a", "list\n") == camera_list
    expect send("a", "show nope\n") == "error: no overlay of that name is loaded\n.\n"
  })
}

test "a replace that would break later overlays names them, and changes nothing" with scenarios {
  source = `&i2c0 { cam: camera@1a { }; };`
  reason = """
    it would break isp, tune
    isp: there is no node /soc/i2c@2000/camera@1a/port
    tune: there is no node &link
    """
  with_camera(() => expect_refusal("replace cam\n{source}\n.\n", reason))
}

test "a replace can break an overlay that gives a path, or whose label it takes" with scenarios {
  with_camera(() => {
    expect load("a", "probe", `&{/soc/i2c@2000/camera@10} { status = "okay"; };`) == ok
    expect load("a", "led", `/ { act: led { }; };`) == ok
    source = `&i2c0 { cam: camera@1a { port { }; }; act: flash@30 { }; };`
    expect replace_with("a", "cam", source).lines() == [
      "refused: it would break probe, led",
      "probe: there is no node /soc/i2c@2000/camera@10",
      "led: the label act is already on /soc/i2c@2000/flash@30",
      ".",
    ]
  })
}

test "a label that a later overlay repeats has to stay" with scenarios {
  with_camera(() => {
    expect load("a", "again", `&i2c0 { cam: camera@10 { }; };`) == ok
    expect send("a", "unload tune\nunload isp\n") == ok + ok
    expect replace_with("a", "cam", `&i2c0 { camera@10 { }; };`)
      == "refused: it would break again\nagain: there is no label cam\n.\n"

    expect send("a", "unload again\n") == ok
    expect replace_with("a", "cam", `&i2c0 { camera@10 { }; };`) == ok
  })
}

test "an unfinished replace leaves the old text in place" with scenarios {
  with_camera(() => {
    before = send("b", "dump\nshow cam\n")
    expect send("a", "replace cam\n{moved_camera}\n") == ""
    expect send("b", "dump\nshow cam\n") == before
    close("a")
    expect send("b", "dump\nshow cam\n") == before
  })
}
