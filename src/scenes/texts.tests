// What the text of a load or a replace may hold.
import server/scenarios { write_bytes }
import /src/main {
  alarm, expect_refusal, expect_refused_base, load, ok, replace_with, send, sensor, with_server,
}

const sensor_source: [u8] = embed "../../examples/sensor.dtso"

test "the example overlay and one with every part of the language load as written" with scenarios {
  with_server(() => {
    expect load("a", "sensor", sensor_source.utf8_lossy()) == ok
    tuning = """
      /dts-v1/;
      /plugin/;

      /* The alert is
         wired to the bus. */
      probe: &\{/soc/i2c@2000/sensor@48} \{
        compatible = "ti,tmp102", "say \\"é\\"";  // two strings
        limits = <10 010 0xFF &gpio0>, [00ff 1a], &low;
        wakeup-source;
        low: trip@0 \{ #cooling-cells = <2>; };
      };
      """
    expect load("a", "tuning", tuning.replace("\n", each("\n", "\r\n"))) == ok
    expect send("a", "dump &probe\n").lines() == [
      "ok",
      "temp: probe: sensor@48 \{",
      "\treg = <0x48>;",
      "\talert-gpios = <&gpio0 0x11 0x0>;",
      "\t" + `compatible = "ti,tmp102", "say \"é\"";`,
      "\tlimits = <0xa 0x8 0xff &gpio0>, [00 ff 1a], &low;",
      "\twakeup-source;",
      "\tlow: trip@0 \{",
      "\t\t#cooling-cells = <0x2>;",
      "\t};",
      "};",
      ".",
    ]
  })
}

test "what the language leaves out is refused by name" with scenarios {
  directive = each("/memreserve/", "/delete-property/", "/include/", "/omit-if-no-ref/")
  reason = "{directive} isn't supported\n.\n"
  with_server(() => {
    expect load("a", "m", "{directive} x;") == "refused: line 1, column 1: {reason}"
    expect load("a", "m", "/ \{ {directive} x; };") == "refused: line 1, column 5: {reason}"
  })
}

test "a value can't set the width of its cells" with scenarios {
  reason = `line 1, column 9: expected a "string", <cells>, [bytes] or a &label`
  with_server(() => expect_refusal("load m\n/ \{ p = /bits/ 8 <1>; };\n.\n", reason))
}

test "a label may have 128 characters" with scenarios {
  longest = "L".repeat(128)
  too_long = longest + "L"
  with_server(() => {
    expect load("a", "n", "/ \{ {longest}: n \{ p = <0X1F &{longest}>; }; };") == ok
    expect send("a", "dump &{longest}\n").contains("p = <0x1f &{longest}>;")

    expect load("a", "m", "/ \{ {too_long}: m \{ }; };")
      == "refused: line 1, column 5: that isn't a valid label\n.\n"
    expect load("a", "m", "/ \{ p = &{too_long}; };")
      == "refused: line 1, column 10: expected a label after &\n.\n"
    expect send("a", "dump &{too_long}\n") == "error: expected a /path or a &label\n.\n"
  })
}

test "a comment that never ends is refused where it starts" with scenarios {
  unclosed = "a comment isn't closed"
  (source, place, reason) = each(
    ("&i2c0 \{ status = \"okay\"; };\n/* the fan", "line 2, column 1", unclosed),
    (`&i2c0 { reg = <1 /* two`, "line 1, column 18", unclosed),
    (`/ { p = ; }; /* x`, "line 1, column 9", `expected a "string", <cells>, [bytes] or a &label`),
  )
  with_server(() => {
    expect load("a", "m", source) == "refused: {place}: {reason}\n.\n"
  })

  expect_refused_base(source, "{reason}, on {place}")
}

test "no comment starts in a string or in another comment" with scenarios {
  with_server(() => { expect load("a", "m", `/ { p = "/* x"; }; // /* y`) == ok })
}

test "an overlay that isn't UTF-8 is refused" with scenarios {
  command = each("load", "replace")
  with_server(() => {
    reply = write_bytes("a", concat(["{command} a\n//", [0xff], "\n.\n"]), 1s)
    expect reply.bytes() == "refused: the overlay isn't UTF-8\n.\n"
  })
}

test "a load's name is checked after the size, and before the encoding and syntax" with scenarios {
  too_large = "an overlay may have at most 1048576 bytes"
  bad_name = "that isn't a valid name for an overlay"
  (line, load_reason, replace_reason) = each(
    (List.filled(1_048_576, u8('x')), too_large, too_large),
    (List.filled(1, u8(0xff)), bad_name, "the overlay isn't UTF-8"),
    (List.filled(1, u8('=')), bad_name, `line 1, column 1: expected /, &label or &{/path}`),
  )
  with_server(() => {
    for (command, reason) in [("load", load_reason), ("replace", replace_reason)] {
      reply = write_bytes("a", concat(["{command} a/b\n", line, "\n.\n"]), 1s)
      expect reply.bytes() == "refused: {reason}\n.\n"
    }
  })
}

test "a text with a control character is refused, so that show never sends one" with scenarios {
  with_server(() => {
    expect send("a", "load note\r\n/ \{ };\r\n//\tcafé\r\n.\r\n") == ok

    // It ranks as a syntax error, and so comes before an unknown name or a missing label.
    remove = "remove this control character\n.\n"
    expect replace_with("a", each("note", "nope"), "/ \{ };\n// \u{1b}[2J")
      == "refused: line 2, column 4: {remove}"
    expect load("a", "note", "&gone\u{c}\{ };") == "refused: line 1, column 6: {remove}"
    expect load("a", "cr", "/*\n.\r\r\n*/") == "refused: line 2, column 2: {remove}"
    expect send("b", "list\nshow note\n") == "ok\nnote\n.\nok\n/ \{ };\n//\tcafé\n.\n"
  })
}

test "a blank text neither loads nor replaces an overlay, and is logged" with scenarios {
  (command, name) =
    each(("replace", "alarm"), ("load", "fan"), ("replace", "nope"), ("load", "alarm"))
  lines = each("", "\n", " \t\r\n")
  with_server(() => {
    expect load("a", "alarm", alarm) == ok
    expect_refusal("{command} {name}\n{lines}.\n", "the overlay has no text")
  })
}
