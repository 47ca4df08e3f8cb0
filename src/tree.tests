import ./dump
import ./helpers { flat_dump }

// Each layer is named by its position.
fn tree_of(sources: [Str]) -> Tree {
  var tree = Tree.new()
  for at, source in sources { tree = tree.with_overlay("{at}", overlay.parse(source)) }
  tree
}

const base = `/ { soc { i2c0: i2c@0 { status = "disabled"; fast; }; }; };`

test "an overlay reaches a node by its label, by its path or by nesting" {
  source = each(
    `&i2c0 { status = "okay"; eeprom { }; };`,
    `&{/soc/i2c@0} { status = "okay"; eeprom { }; };`,
    `/ { soc { i2c@0 { eeprom { }; status = "okay"; }; }; };`,
  )
  expect flat_dump(tree_of([base, source]))
    == `/ { soc { i2c0: i2c@0 { status = "okay"; fast; eeprom { }; }; }; };`
}

test "a value may refer to a label further down, but a target may not" {
  expect flat_dump(tree_of([`/ { p = &b; }; / { b: n { }; }; &b { q = <&b>; };`]))
    == `/ { p = &b; b: n { q = <&b>; }; };`
  expect tree_of([`&b { }; / { b: n { }; };`]) fails :missing(:node(_))
}

test "a missing target or label is a conflict, even in a value that's then replaced" {
  expect tree_of([base, `&{/soc/spi} { };`]) fails :missing(:node(_))
  expect tree_of([base, `/ { n { p = <1 &gone>; }; };`]) fails :missing(:label("gone"))
  expect tree_of([`/ { p = &gone; p; };`]) fails :missing(:label("gone"))
  expect tree_of([`/ { p = &{/gone}; p; };`]) fails :missing(:node(_))
}

test "a node may have many labels, but a label has only one node" {
  expect tree_of([base, `/ { i2c0: other { }; };`]) fails :label_taken("i2c0", "/soc/i2c@0")
  expect tree_of([`/ { a: x { }; a: y { }; };`]) fails :label_taken("a", "/x")
  expect flat_dump(tree_of([`/ { a: x { }; };`, `b: a: &a { };`])) == `/ { a: b: x { }; };`
}

test "the depth limit holds however many overlays it takes to get there" {
  deepest = "/\{{"a\{".repeat(31)} end: a\{{"};".repeat(33)}"
  _ = tree_of([deepest, `&end { p; };`])
  expect tree_of([deepest, `&end { a { }; };`]) fails :too_deep
}

test "a dump of the whole tree reads back as the same tree" {
  tree = tree_of([base, `top: / { p = "a\"", <1 &i2c0>, [00 ff], &top, <&{/soc}>, &{/}; };`])
  text = dump.subtree(tree, tree.root)
  again = tree_of([text])
  expect dump.subtree(again, again.root) == text
}

fn Tree.described(self, user: Str, maker: Str) -> Text {
  @references(user, maker).map(reference => @describe(reference)).join(", ")
}

test "every way of naming a label or a node is a reference to it" {
  (source, expected) = each(
    (`&i2c0 { };`, "label i2c0, node /soc/i2c@0"),
    (`/ { p = <&i2c0>; };`, "label i2c0, node /soc/i2c@0"),
    (`/ { p = &i2c0; p; };`, "label i2c0, node /soc/i2c@0"),
    (`&{/soc/i2c@0} { };`, "node /soc, node /soc/i2c@0"),
    (`/ { p = <&{/soc/i2c@0}>; };`, "node /soc, node /soc/i2c@0"),
    (`/ { p = &{/soc}; p; };`, "node /soc"),
    (`/ { p = &{/}, "/soc", &{/own}; own { }; };`, ""),
    (`/ { soc { spi { }; }; };`, "node /soc"),
    (`/ { soc { i2c0: i2c@0 { }; }; };`, "label i2c0, node /soc, node /soc/i2c@0"),
    (`/ { p = "&i2c0"; own: soc2 { q = &own; }; };`, ""),
  )
  expect tree_of([base, source]).described("1", "0") == expected
}

test "a label that one layer put on another's node leads to both" {
  tree = tree_of([base, `bus: &{/soc} { };`, `&bus { };`])
  expect tree.described("2", "1") == "label bus"
  expect tree.described("2", "0") == "node /soc"
}

// Applies `later` over the second text, when it used to be over the first. Returns why it's broken.
fn breakage(old_text: Str, new_text: Str, later: Str) -> Text? {
  var tree = tree_of([base, new_text])
  previous = tree_of([base, old_text, later])
  applied = overlay.parse(later)
  tree.reapply("2", applied, previous) catch conflict {
    expect flat_dump(tree) == flat_dump(tree_of([base, new_text]))
    return conflict.text()
  }

  expect flat_dump(tree) == flat_dump(tree_of([base, new_text, later]))
  none
}

test "an overlay that's applied again follows a label, and may find what it used to add" {
  expect breakage(`/ { l: a { n { }; }; };`, `/ { l: b { n { }; }; };`, `&l { n { p; }; };`) is none
  expect breakage("", `/ { l: a { }; };`, `/ { l: a { p = &l; b { }; }; };`) is none
}

test "an overlay that no longer loads is broken for the reason that a load would give" {
  deep = "/\{{"a\{".repeat(31)} l: a\{{"};".repeat(33)}"
  (new_text, later, reason) = each(
    ("", `/ { own: n { p; }; }; &l { };`, "there is no node &l"),
    ("", `/ { p; n { q = &l; }; r = &m; };`, "there is no label m"),
    ("", `/ { a { }; }; / { p = &l; };`, "there is no label l"),
    ("", `/ { p = <&{/a} &l>; };`, "there is no node /a"),
    ("", `/ { p = <&l &{/a}>; };`, "there is no label l"),
    (`/ { l: b { }; };`, `/ { l: a { }; };`, "the label l is already on /b"),
    (deep[..], `&l { n { }; };`, "nodes may be at most 32 deep"),
  )
  expect breakage(`/ { l: m: a { }; };`, new_text, later) == reason
  expect tree_of([base, new_text, later]) fails _
}

test "an overlay is broken at the first place where it would add what it used to find" {
  (new_text, later, reason) = each(
    (`/ { l: b { }; };`, `&l { own { }; n { }; };`, "there is no node /b/n"),
    (`/ { a { }; };`, `l: &{/a} { n { }; };`, "there is no label l"),
    ("", `/ { l: a { }; };`, "there is no label l"),
    ("", `/ { a { }; l: a { }; };`, "there is no node /a"),
    // It always added /b/n, but at the second place it used to find /a/n.
    (`/ { l: b { }; };`, `/ { b { n { }; }; }; &l { n { }; };`, "there is no node /b/n"),
    // It still opens /a/n at one place, but not at the other.
    (`/ { a { n { }; }; l: b { }; };`, `&{/a} { n { }; }; &l { n { }; };`, "there is no node /b/n"),
  )
  expect breakage(`/ { l: a { n { }; }; };`, new_text, later) == reason
}

test "a broken overlay leaves its name, nodes and labels free, and references nothing" {
  broken = `&i2c0 { status = "okay"; own: n { m { }; }; }; / { p = &gone; };`
  var tree = tree_of([base, ""])
  expect tree.reapply(
    "2",
    overlay.parse(broken),
    tree_of([base, `gone: / { };`, broken]),
  ) fails :missing(:label("gone"))

  tree = tree.with_overlay("2", overlay.parse(`/ { own: n { }; };`))
  expect flat_dump(tree) == flat_dump(tree_of([base, `/ { own: n { }; };`]))
  expect tree.described("2", "0") == ""
}
