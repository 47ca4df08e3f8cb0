// The base tree that the server starts from.
import server/scenarios { checkpoint }
import /src/helpers { flat }
import /src/main { board_source, expect_refused_base, send, with_base }

test "with no base, the tree starts as an empty root" with scenarios {
  scenarios.run(main.main, settings: ["--listen", "127.0.0.1:8090"], () => {
    expect send("a", "\r\ndump\r\n") == "ok\n/ \{\n};\n.\n"
  })
}

test "the base may be blank" with scenarios {
  with_base(each("", " \t\r\n"), () => { expect send("a", "dump\n") == "ok\n/ \{\n};\n.\n" })
}

const commented_board = "// Example board\n" + board_source.utf8_lossy()

test "the base may have CR LF line endings" with scenarios {
  with_base(commented_board.replace("\n", each("\n", "\r\n")), () => {
    expect flat(send("a", "dump\n"))
      == `ok / { model = "Example board"; soc { `
        + `gpio0: gpio@1000 { gpio-controller; #gpio-cells = <0x2>; }; `
        + `i2c0: i2c@2000 { status = "disabled"; }; }; }; .`
  })
}

test "the base may point at a node by its path" with scenarios {
  with_base(`/ { aliases { serial0 = &{/uart}; }; uart { }; };`, () => {
    expect flat(send("a", "dump /aliases\n")) == `ok aliases { serial0 = &{/uart}; }; .`
  })
}

test "a base that's missing, isn't UTF-8 or is too large stops the server" with scenarios {
  latin_comment = concat(["//", [0xff]])
  oversized_comment = "//".pad_end(1_048_577)
  files: List<(Str, [u8])> = [("latin.dts", latin_comment), ("large.dts", oversized_comment.bytes)]
  name = each("missing.dts", "latin.dts", "large.dts")
  scenarios.run(main.main, autostart: false, files: files, () => {
    since = checkpoint()
    scenarios.start(["--listen", "127.0.0.1:8090", "--base", name])
    expect since.exit_codes() == [2] and since.was_logged(name)
    expect not since.was_logged("listening on")
  })
}

test "a base tree that breaks a rule stops the server from starting" with scenarios {
  (source, reason) = each(
    (`/ { p = <&gone>; };`, "there is no label gone"),
    (`/ { aliases { serial0 = &{/uart}; }; };`, "there is no node /uart"),
    (`/ { a: x { }; a: y { }; };`, "the label a is already on /x"),
    (`/ {`, "expected a property"),
  )
  expect_refused_base(source, reason)
}

test "a base with a control character stops the server from starting" with scenarios {
  (source, place) = each(
    (commented_board.replace("\n", "\r"), "line 1, column 17"),
    ("/ \{\r\n// note\ra \{ };\r\n};\r\n", "line 2, column 8"),
    ("// \u{1b}[2J\r\n/\u{c}\{ };\r", "line 1, column 4"),
    ("/ \{ };\r\r\n", "line 1, column 7"),
    ("/ \{ };\r", "line 1, column 7"),
  )
  expect_refused_base(source, "remove this control character, on {place}")
}

// What may come between the words of a text, and characters that an editor could take for that.
const gap_pieces: List<Text> = [
  " ",
  "\t",
  "\n",
  "\r\n",
  "\r",
  "\u{c}",
  "\u{85}",
  "\u{2028}",
  "//",
  "/*",
  "*/",
  "a \{ };",
]

test "a text does the same as the base as it does when it's sent" (picks: List<u8>) with scenarios {
  gap = picks.map(pick => gap_pieces[Int(pick) % gap_pieces.size]).join("")
  source = "/ \{ {gap}\n};\n"

  var reply = "", tree = ""
  with_base("", () => {
    reply = send("a", "load a\n{source}.\n")
    tree = send("a", "dump\n")
  })

  match reply.cut('\n').0.strip_prefix("refused: ") {
    some(refusal) => {
      (place, reason) = refusal.cut_text(": ")
      expect_refused_base(source, "{reason else panic("it's a syntax error")}, on {place}")
    }
    none => with_base(source, () => { expect send("a", "dump\n") == tree })
  }
}
