// `load`. What its text may hold is in texts.tests.
import server/scenarios { checkpoint, close }
import /src/helpers { flat }
import /src/main { expect_refusal, load, ok, send, sensor, with_server }

test "a load is logged, is seen by other shells, and outlasts its connection" with scenarios {
  with_server(() => {
    since = checkpoint()
    expect load("a", "sensor", sensor) == ok
    expect since.was_logged(`loaded overlay="sensor"`)
    close("a")

    expect load("b", "empty", "//") == ok
    expect send("b", "list\n") == "ok\nsensor\nempty\n.\n"
    expect flat(send("b", "dump &i2c0\n"))
      == `ok i2c0: i2c@2000 { status = "okay"; temp: sensor@48 { alert = <&gpio0 0x11>; }; }; .`
  })
}

test "a refused load says why, is logged, and changes nothing" with scenarios {
  (name, source, reason) = each(
    ("sensor", "//", "an overlay of that name is already loaded"),
    (".", "", "that isn't a valid name for an overlay"),
    ("b", `/ { n { }; p = <&gone>; };`, "there is no label gone"),
    ("b", `/ { n { }; }; &gone { };`, "there is no node &gone"),
    ("typo", `/ { fan { p = <&{/soc/gpio@100/bank}>; }; };`, "there is no node /soc/gpio@100/bank"),
    ("b", `/ { p = <&{soc}>; };`, "line 1, column 12: expected a path"),
    ("b", `/ { p = &{/soc/}; };`, "line 1, column 11: expected a path"),
    ("b", `/ { temp: n { }; };`, "the label temp is already on /soc/i2c@2000/sensor@48"),
    ("b", "/ \{\n= };", "line 2, column 1: expected a property, a node or }"),
  )
  with_server(() => {
    expect load("a", "sensor", sensor) == ok
    expect_refusal("load {name}\n{source}\n.\n", reason)
  })
}

test "a load needs a valid name, and to a replace any other is just unknown" with scenarios {
  longest = "n".repeat(128)
  with_server(() => {
    for name in ["v1.2_rc+3-x", longest[..]] { expect load("a", name, `/ { };`) == ok }
    for name in [longest + "n", ".hidden", "a/b", "cam@10"] {
      expect_refusal("load {name}\n/ \{ };\n.\n", "that isn't a valid name for an overlay")
      expect_refusal("replace {name}\n/ \{ };\n.\n", "no overlay of that name is loaded")
    }

    expect send("a", "list\n") == "ok\nv1.2_rc+3-x\n{longest}\n.\n"
  })
}

test "an unfinished overlay holds up nobody, and is dropped with its connection" with scenarios {
  with_server(() => {
    expect send("a", "load sensor\n{sensor}\n") == ""
    expect load("b", "other", "//") == ok
    close("a")
    expect send("b", "list\n") == "ok\nother\n.\n"
  })
}
