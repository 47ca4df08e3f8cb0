// The tree of nodes that describes a board, and how an overlay is applied to it. A tree only grows.
import idmap { Groups, Id, ManyToMany, NamedIdMap }
import ./overlay { Block, Overlay, Property, Target, max_node_depth }
import ./value { Value }

pub type Node {
  pub readonly name: Text,
  depth: Size,
  pub readonly properties: Map<Text, Frozen<Value>> = Map(),
}

pub type Label { pub readonly name: Text }

// The base tree or an overlay, once it has been applied.
type Layer {}

pub type Reference = label(Id<Label>) | node(Id<Node>)

pub type Tree {
  pub readonly root: Id<Node>,
  nodes: NamedIdMap<Place, Node>,
  labels: NamedIdMap<Text, Label> = NamedIdMap.new(),
  layers: NamedIdMap<Text, Layer> = NamedIdMap.new(),
  children: Groups<Node, Node> = Groups.new(),
  node_labels: Groups<Node, Label> = Groups.new(),

  // What each layer added.
  layer_nodes: Groups<Layer, Node> = Groups.new(),
  layer_labels: Groups<Layer, Label> = Groups.new(),

  // What each layer references. That includes a property's references after a later layer has
  // replaced its value, since the value comes back if that layer is unloaded.
  node_uses: ManyToMany<Layer, Node, ()> = ManyToMany.new(),
  label_uses: ManyToMany<Layer, Label, ()> = ManyToMany.new(),
}
  // No link dangles.
  claim @nodes.has(@root)
  claim @children.joins(@nodes.by_id, @nodes.by_id)
  claim @node_labels.joins(@nodes.by_id, @labels.by_id)
  claim @layer_nodes.joins(@layers.by_id, @nodes.by_id)
  claim @layer_labels.joins(@layers.by_id, @labels.by_id)
  claim @node_uses.joins(@layers.by_id, @nodes.by_id)
  claim @label_uses.joins(@layers.by_id, @labels.by_id)

  // Every label is on a node, and is found by its own name and no other.
  claim every id: Id<Label> {
    if @labels.get(id) is some(label) {
      @labels.find(label.name) == id and @node_labels.owner_of(id) is not none
    }
  }
  claim every name: Text {
    if @labels.find(name) is some(id) { @labels.get(id)?.name == name }
  }

  // Every reference resolves to a label that exists.
  claim every id: Id<Node> {
    if @nodes.get(id) is some(node) {
      every _, assigned in node.properties {
        every label: Text {
          if assigned.refers_to(label) { @labels.find(label) is not none }
        }
      }
    }
  }

pub proof fn no_two_nodes_share_a_label(tree: Tree, a: Id<Node>, b: Id<Node>, label: Text) {
  claim if tree.labels_of(a).has(label) and tree.labels_of(b).has(label) { a == b }
}

// Ids that were valid in the earlier tree are valid in this one.
spec fn Tree.grew_from(self, earlier: Tree) -> Bool {
  (every node: Id<Node> {
    if earlier.nodes.has(node) { @nodes.has(node) }
  }) and identical(@layers, earlier.layers)
}

// A node is found by its parent and its name. Only the root has no parent.
data Place { parent: Id<Node>?, name: Text }

// Why an overlay doesn't fit a tree.
pub type Conflict =
  | already_loaded
  | no_such_target(Target)
  | unresolved(label: Text)
  | label_taken(label: Text, path: Text)
  | too_deep

pub Conflict is Shown {
  fn text(self) -> Text {
    match self {
      :already_loaded => "an overlay of that name is already loaded"
      :no_such_target(target) => "there is no node {target.text()}"
      :unresolved(label) => "there is no label {label}"
      :label_taken(label, path) => "the label {label} is already on {path}"
      :too_deep => "nodes may be at most {max_node_depth} deep"
    }
  }
}

pub fn Tree.new() -> Tree {
  var nodes = NamedIdMap<Place, Node>.new()
  root = nodes.find_or_add_by(Place { parent: none, name: "/" }, _ => Node { name: "/", depth: 0 })
  Tree { root, nodes }
}

pub fn Tree.node(self, id: Id<Node>) -> read Node { @nodes.at(id) }

// Children and labels are listed in the order they were added.
pub fn Tree.children_of(self, node: Id<Node>) -> [Id<Node>] { @children.members_of(node) }

pub fn Tree.labels_of(self, node: Id<Node>) -> List<Text> {
  @node_labels.members_of(node).map(label => copy @labels.at(label).name)
}

pub fn Tree.path_of(self, node: Id<Node>) -> Text {
  parent = @children.owner_of(node) else return "/"

  // allow(may-not-terminate): a parent is one level nearer the root.
  "{if parent == @root { "" } else { @path_of(parent) }}/{@node(node).name}"
}

pub fn Tree.find(self, target: Target) -> Id<Node>? {
  match target {
    :label(label) => @find_by_label(label)
    :path(steps) => {
      var node = @root
      for step in steps { node = try @find_child(node, step) }
      node
    }
  }
}

fn Tree.find_by_label(self, label: Str) -> Id<Node>? {
  @node_labels.owner_of(try @labels.find(label))
}

fn Tree.find_child(self, parent: Id<Node>, name: Str) -> Id<Node>? {
  @nodes.find(Place { parent, name })
}

pub spec fn Tree.has_layer(self, name: Str) -> Bool { @layers.find(name) is not none }

// Returns the tree with the overlay applied, as a new layer of that name.
pub fn Tree.with_overlay(take self, name: Str, applied: Overlay) -> Tree fails Conflict {
  claim if succeeds { not @has_layer(name) }
  claim if succeeds {
    every other: Text {
      result.has_layer(other) == (@has_layer(other) or other == name)
    }
  }

  var tree = self
  layer = tree.layers.add(name, Layer {}) else fail Conflict.already_loaded

  // Properties come last, since they may refer to a label that's further down in the overlay.
  var targets = List<Id<Node>>()
  for fragment in applied.fragments {
    node =
      tree.use_target(layer, fragment.target) else fail Conflict.no_such_target(fragment.target)
    tree.add_nodes_and_labels(layer, node, fragment.block)
    targets.push(node)
  }

  for at, fragment in applied.fragments { tree.set_properties(layer, targets[at], fragment.block) }
  tree
}

// Each `use_` method finds a node, and records what the layer relied on to find it.
fn Tree.use_target(edit self, layer: Id<Layer>, target: Target) -> Id<Node>? {
  proved require @layers.has(layer)
  claim @grew_from(old self)
  claim if result is some(node) { @nodes.has(node) }

  match target {
    :label(label) => @use_label(layer, label)
    :path(steps) => {
      var node = @root
      for step in steps { node = try @use_child(layer, node, step) }
      node
    }
  }
}

// The label and its node may have come from different layers, and this references both.
fn Tree.use_label(edit self, layer: Id<Layer>, name: Str) -> Id<Node>? {
  proved require @layers.has(layer)

  label = try @labels.find(name)
  node = try @node_labels.owner_of(label)
  _ = @label_uses.add(layer, label, ())
  _ = @node_uses.add(layer, node, ())
  node
}

fn Tree.use_child(edit self, layer: Id<Layer>, parent: Id<Node>, name: Str) -> Id<Node>? {
  proved require @layers.has(layer)

  child = try @find_child(parent, name)
  _ = @node_uses.add(layer, child, ())
  child
}

fn Tree.add_nodes_and_labels(edit self, layer: Id<Layer>, node: Id<Node>, block: Block)
    fails Conflict {
  proved require @layers.has(layer) and @nodes.has(node)
  claim @grew_from(old self)

  for label in block.labels { @add_label(layer, node, label) }
  for child in block.children {
    child_node = @use_child(layer, node, child.name) else @add_child(layer, node, child.name)
    @add_nodes_and_labels(layer, child_node, child.block)
  }
}

fn Tree.add_child(edit self, layer: Id<Layer>, parent: Id<Node>, name: Str) -> Id<Node>
    fails Conflict {
  proved require @layers.has(layer) and @nodes.has(parent)
  claim @grew_from(old self)
  claim if succeeds { @nodes.has(result) }

  depth = @node(parent).depth
  if depth >= max_node_depth { fail Conflict.too_deep }

  child = @nodes.add(Place { parent, name }, Node { name, depth: depth + 1 })
    else panic("the parent had no child of that name")
  @children.put(parent, child)
  @layer_nodes.put(layer, child)
  child
}

fn Tree.add_label(edit self, layer: Id<Layer>, node: Id<Node>, name: Str) fails Conflict {
  proved require @layers.has(layer) and @nodes.has(node)
  claim @grew_from(old self)

  if @use_label(layer, name) is some(holder) {
    if holder != node { fail Conflict.label_taken(name, @path_of(holder)) }
    return
  }

  label = @labels.add(name, Label { name }) else panic("every label is on a node")
  @node_labels.put(node, label)
  @layer_labels.put(layer, label)
}

fn Tree.set_properties(edit self, layer: Id<Layer>, node: Id<Node>, block: Block) fails Conflict {
  proved require @layers.has(layer) and @nodes.has(node)
  claim @grew_from(old self)

  for property in block.properties { @set_property(layer, node, property) }
  for child in block.children {
    child_node = @find_child(node, child.name) else panic("the nodes were added first")
    @set_properties(layer, child_node, child.block)
  }
}

fn Tree.set_property(edit self, layer: Id<Layer>, node: Id<Node>, property: Property)
    fails Conflict {
  proved require @layers.has(layer) and @nodes.has(node)
  claim @grew_from(old self)

  referenced = property.value.labels()
  for at, label in referenced {
    invariant every done in referenced[..at] { @labels.find(done) is not none }

    if @use_label(layer, label) is none { fail Conflict.unresolved(label) }
  }

  @nodes.at(node).properties[property.name] = property.value
}

// True if the layer `user` is recorded as referencing a label or a node that `maker` added.
pub spec fn Tree.refers(self, user: Str, maker: Str) -> Bool {
  user_layer = @layers.find(user) else return false
  maker_layer = @layers.find(maker) else return false
  (any label: Id<Label> {
    @label_uses.has(user_layer, label) and @layer_labels.owner_of(label) == maker_layer
  })
    or (any node: Id<Node> {
      @node_uses.has(user_layer, node) and @layer_nodes.owner_of(node) == maker_layer
    })
}

// Returns the labels and nodes that were added by the layer `maker` and are referenced by the layer
// `user`.
pub fn Tree.references(self, user: Str, maker: Str) -> List<Reference> {
  claim (not result.is_empty()) == @refers(user, maker)

  user_layer = @layers.find(user) else panic("the user is a layer of this tree")
  maker_layer = @layers.find(maker) else panic("the maker is a layer of this tree")

  labels = @label_uses.rights_of(user_layer).filter(id => @layer_labels.owner_of(id) == maker_layer)
  nodes = @node_uses.rights_of(user_layer).filter(id => @layer_nodes.owner_of(id) == maker_layer)
  labels.map(id => Reference.label(id)) + nodes.map(id => Reference.node(id))
}

pub fn Tree.describe(self, reference: Reference) -> Text {
  match reference {
    :label(label) => "label {@labels.at(label).name}"
    :node(node) => "node {@path_of(node)}"
  }
}
