// Values that point at a node by its path.
import server/scenarios
import /src/main { load, moved_camera, ok, replace_with, send, with_camera, with_server }

test "a path among cells is dumped as it was written, though its node has a label" with scenarios {
  source = `&i2c0 { sensor@48 { interrupt-parent = <&{/soc/gpio@1000}>; `
    + `alert-gpios = <&gpio0 17 0 &{/soc/gpio@1000} 18 0>; }; };`
  with_server(() => {
    untouched = send("a", "dump\n")
    expect load("a", "temp", source) == ok
    expect send("a", "dump /soc/i2c@2000/sensor@48\n").lines() == [
      "ok",
      "sensor@48 \{",
      "\t" + `interrupt-parent = <&{/soc/gpio@1000}>;`,
      "\t" + `alert-gpios = <&gpio0 0x11 0x0 &{/soc/gpio@1000} 0x12 0x0>;`,
      "};",
      ".",
    ]
    expect send("a", "unload temp\ndump\n") == ok + untouched
  })
}

test "a path may be a part by itself, and lead to the root or a node further down" with scenarios {
  source = `/ { chosen { stdout-path = &{/soc/uart@3000}; top = "a", &{/}, <&{/}>; }; }; `
    + `&{/soc} { uart@3000 { }; };`
  with_server(() => {
    expect load("a", "console", source) == ok
    expect send("a", "dump /chosen\n").lines() == [
      "ok",
      "chosen \{",
      "\t" + `stdout-path = &{/soc/uart@3000};`,
      "\t" + `top = "a", &{/}, <&{/}>;`,
      "};",
      ".",
    ]
  })
}

test "a path in a string needn't lead anywhere" with scenarios {
  with_server(() => {
    expect load("a", "typo", `/ { fan { p = "/soc/gpio@100/bank"; }; };`) == ok
  })
}

test "a replace may put a path in place of a label" with scenarios {
  with_server(() => {
    expect load("a", "bus", `/ { bus = <&i2c0>; };`) == ok
    expect replace_with("a", "bus", `/ { bus = <&{/soc/i2c@2000}>; };`) == ok
    expect send("a", "dump\n").contains(`bus = <&{/soc/i2c@2000}>;`)
  })
}

test "a path in a value keeps its nodes from going, even while it's hidden" with scenarios {
  endpoint = "/soc/i2c@2000/camera@10/port/endpoint"
  with_camera(() => {
    expect send("a", "unload tune\n") == ok
    expect load("a", "csi", "/ \{ remote = <&\{{endpoint}}>; };") == ok
    expect load("a", "hide", each("//", `/ { remote; };`)) == ok
    expect send("a", "unload isp\n") == "refused: it's referenced by csi\n.\n"
    expect send("a", "unload cam\n") == "refused: it's referenced by isp, csi\n.\n"
    expect send("a", "why isp\n") == "ok\ncsi references node {endpoint}\n.\n"
    expect replace_with("a", "cam", moved_camera)
      == "refused: it would break csi\ncsi: there is no node {endpoint}\n.\n"

    // It doesn't need the node's label.
    expect replace_with("a", "isp", `&cam { port { endpoint { }; }; };`) == ok
    expect send("a", "unload csi\nunload isp\nunload cam\n") == ok.repeat(3)
  })
}
