// Writes a tree as devicetree source.
import idmap { Id }
import ./tree { Node, Tree }

// Returns the node and all that's below it.
pub fn subtree(live: Tree, node: Id<Node>) -> Text {
  var out = ""
  write_node(edit out, live, node, "")
  out
}

fn write_node(edit out: Text, live: Tree, id: Id<Node>, indent: Str) {
  node = live.node(id)
  out.add(indent)
  for label in live.labels_of(id) { out.add("{label}: ") }
  out.add("{node.name} \{\n")

  inner = "{indent}\t"
  for name, assigned in node.properties {
    out.add("{inner}{name}")
    if not assigned.parts.is_empty() { out.add(" = {assigned.text()}") }
    out.add(";\n")
  }

  // allow(may-not-terminate): a tree is at most max_node_depth deep.
  for child in live.children_of(id) { write_node(edit out, live, child, inner) }
  out.add("{indent}};\n")
}
