// `dump` and `show`.
import server/scenarios
import /src/main { ok, send, sensor, with_server }

test "a subtree is dumped by its path or its label" with scenarios {
  with_server(() => {
    bus = "ok\ni2c0: i2c@2000 \{\n\tstatus = \"disabled\";\n};\n.\n"
    expect send("a", "dump /soc/i2c@2000\n") == bus
    expect send("a", "dump &i2c0\n") == bus
    expect send("a", "dump /soc/spi\n") == "error: there is no node /soc/spi\n.\n"
    expect send("a", "dump soc\n") == "error: expected a /path or a &label\n.\n"
  })
}

test "a subtree is dumped by a path that's pasted from a dump" with scenarios {
  with_server(() => {
    expect send("a", "dump &\{/soc/i2c@2000}\n") == send("a", "dump /soc/i2c@2000\n")
    expect send("a", "dump &\{/}\n") == send("a", "dump\n")
    expect send("a", "dump &\{/nope}\n") == "error: there is no node /nope\n.\n"
    expect send("a", "dump &\{/soc\n") == "error: expected a /path or a &label\n.\n"
  })
}

test "show gives an overlay's lines as they were sent, with plain line feeds" with scenarios {
  lines = each("//\n", "\n//\n\n", "/* é\n. \n..\n*/\n\n\t{sensor}  // as it was\n\n")
  with_server(() => {
    expect send("a", "load sensor\n{lines}.\n".replace("\n", each("\n", "\r\n"))) == ok
    expect send("b", "show sensor\n") == "ok\n{lines}.\n"
  })
}
