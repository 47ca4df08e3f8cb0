// The tree of nodes that describes a board, and how an overlay is applied to it. A tree only grows.
import idmap { Groups, Id, IdMap, NamedIdMap }
import ./overlay { Block, Overlay, Target, max_node_depth }
import ./value { Value }

pub type Node {
  pub readonly name: Text,
  depth: Size,
  pub readonly properties: Map<Text, Frozen<Value>> = Map(),
}

pub type Label { pub readonly name: Text }

pub type Tree {
  pub readonly root: Id<Node>,
  nodes: NamedIdMap<Place, Node>,
  labels: NamedIdMap<Text, Label> = NamedIdMap.new(),
  children: Groups<Node, Node> = Groups.new(),
  node_labels: Groups<Node, Label> = Groups.new(),
}

// A node is found by its parent and its name. Only the root has no parent.
data Place { parent: Id<Node>?, name: Text }

// Why an overlay doesn't fit a tree.
pub type Conflict =
  | no_such_target(Target)
  | unresolved(label: Text)
  | label_taken(label: Text, path: Text)
  | too_deep

pub Conflict is Shown {
  fn text(self) -> Text {
    match self {
      :no_such_target(target) => "there is no node {target.text()}"
      :unresolved(label) => "there is no label {label}"
      :label_taken(label, path) => "the label {label} is already on {path}"
      :too_deep => "nodes may be at most {max_node_depth} deep"
    }
  }
}

pub fn Tree.new() -> Tree {
  var nodes = NamedIdMap<Place, Node>.new()
  root = nodes.find_or_add_by(Place { parent: none, name: "/" }, _ => Node { name: "/", depth: 0 })
  Tree { root, nodes }
}

pub fn Tree.node(self, id: Id<Node>) -> read Node { @nodes.at(id) }

// Children and labels are listed in the order they were added.
pub fn Tree.children_of(self, node: Id<Node>) -> [Id<Node>] { @children.members_of(node) }

pub fn Tree.labels_of(self, node: Id<Node>) -> List<Text> {
  @node_labels.members_of(node).map(label => copy @labels.at(label).name)
}

pub fn Tree.path_of(self, node: Id<Node>) -> Text {
  parent = @children.owner_of(node) else return "/"
  "{if parent == @root { "" } else { @path_of(parent) }}/{@node(node).name}"
}

pub fn Tree.find(self, target: Target) -> Id<Node>? {
  match target {
    :label(label) => @find_by_label(label)
    :path(steps) => {
      var node = @root
      for step in steps { node = try @find_child(node, step) }
      node
    }
  }
}

fn Tree.find_by_label(self, label: Str) -> Id<Node>? {
  @node_labels.owner_of(try @labels.find(label))
}

fn Tree.find_child(self, parent: Id<Node>, name: Str) -> Id<Node>? {
  @nodes.find(Place { parent, name })
}

// Returns the tree with the overlay applied.
pub fn Tree.with_overlay(self, applied: Overlay) -> Tree fails Conflict {
  var tree = copy self

  // Properties come last, since they may refer to a label that's further down in the overlay.
  var targets = List<Id<Node>>()
  for fragment in applied.fragments {
    node = tree.find(fragment.target) else fail Conflict.no_such_target(fragment.target)
    tree.add_nodes_and_labels(node, fragment.block)
    targets.push(node)
  }

  for at, fragment in applied.fragments { tree.set_properties(targets[at], fragment.block) }
  tree
}

fn Tree.add_nodes_and_labels(edit self, node: Id<Node>, block: Block) fails Conflict {
  for label in block.labels { @add_label(node, label) }
  for child in block.children {
    child_node = @find_or_add_child(node, child.name)
    @add_nodes_and_labels(child_node, child.block)
  }
}

fn Tree.find_or_add_child(edit self, parent: Id<Node>, name: Str) -> Id<Node> fails Conflict {
  if @find_child(parent, name) is some(existing) { return existing }

  depth = @node(parent).depth
  if depth >= max_node_depth { fail Conflict.too_deep }
  child = @nodes.add(Place { parent, name }, Node { name, depth: depth + 1 })
    else panic("the parent had no child of that name")
  @children.put(parent, child)
  child
}

fn Tree.add_label(edit self, node: Id<Node>, name: Str) fails Conflict {
  if @find_by_label(name) is some(holder) {
    if holder != node { fail Conflict.label_taken(name, @path_of(holder)) }
    return
  }

  label = @labels.add(name, Label { name }) else panic("every label is on a node")
  @node_labels.put(node, label)
}

fn Tree.set_properties(edit self, node: Id<Node>, block: Block) fails Conflict {
  for property in block.properties { @set_property(node, property.name, property.value) }
  for child in block.children {
    child_node = @find_child(node, child.name) else panic("the nodes were added first")
    @set_properties(child_node, child.block)
  }
}

fn Tree.set_property(edit self, node: Id<Node>, name: Str, assigned: Frozen<Value>) fails Conflict {
  for label in assigned.labels() {
    if @find_by_label(label) is none { fail Conflict.unresolved(label) }
  }

  @nodes.at(node).properties[name] = assigned
}
