// The tree of nodes that describes a board, and how an overlay is applied to it.
part tree_lemmas, tree_reapply, tree_terms

import idmap { Groups, Id, ManyToMany, NamedIdMap }
import ./history {
  NodePath, Step, Thing, exists, holder_of, is_allowed, maker_of, start_of, uses, value_of,
}
import ./overlay { Block, Child, Fragment, Overlay, Property }
import ./target { Target, max_node_depth }
import ./value { Value }

pub type Node {
  pub readonly name: Text,
  depth: Size,
  pub readonly properties: Map<Text, Frozen<Value>> = Map(),
  pub readonly path: ProofOnly<NodePath>,
}

pub type Label { pub readonly name: Text }

// The base tree or an overlay, once it has been applied.
type Layer {}

pub type Reference = label(Id<Label>) | node(Id<Node>)

pub type Tree {
  pub readonly root: Id<Node>,
  nodes: NamedIdMap<Place, Node>,
  labels: NamedIdMap<Text, Label> = NamedIdMap.new(),
  layers: NamedIdMap<Text, Layer> = NamedIdMap.new(),
  children: Groups<Node, Node> = Groups.new(),
  node_labels: Groups<Node, Label> = Groups.new(),

  // What each layer added.
  layer_nodes: Groups<Layer, Node> = Groups.new(),
  layer_labels: Groups<Layer, Label> = Groups.new(),

  // What each layer references. That includes a property's references after a later layer has
  // replaced its value, since the value comes back if that layer is unloaded.
  node_uses: ManyToMany<Layer, Node, ()> = ManyToMany.new(),
  label_uses: ManyToMany<Layer, Label, ()> = ManyToMany.new(),

  // The steps that the layers' texts stand for.
  pub readonly history: ProofOnly<List<Step>> = proof_only([]),
}
  // No link dangles.
  claim @nodes.has(@root)
  claim @children.joins(@nodes.by_id, @nodes.by_id)
  claim @node_labels.joins(@nodes.by_id, @labels.by_id)
  claim @layer_nodes.joins(@layers.by_id, @nodes.by_id)
  claim @layer_labels.joins(@layers.by_id, @labels.by_id)
  claim @node_uses.joins(@layers.by_id, @nodes.by_id)
  claim @label_uses.joins(@layers.by_id, @labels.by_id)

  // Every label is on a node, and is found by its own name and no other.
  claim every id: Id<Label> {
    if @labels.get(id) is some(label) {
      @labels.find(label.name) == id and @node_labels.owner_of(id) is not none
    }
  }
  claim every name: Text {
    if @labels.find(name) is some(id) { @labels.get(id)?.name == name }
  }

  // Every reference resolves to a label or a node that exists.
  claim every id: Id<Node> {
    if @nodes.get(id) is some(node) {
      every _, assigned in node.properties {
        every target: Target {
          if assigned.refers_to(target) { exists(@history, history.named_by(target)) }
        }
      }
    }
  }

  // The tree holds just what its history calls for.
  claim is_allowed(@history) and history.has_parents(@history)
  claim @has_all_of_history()
  claim @nodes_match_history()
  claim @children_match_history()
  claim @parents_match_paths()
  claim @labels_match_history()
  claim @properties_match_history()

  // What's recorded of each layer is just what its steps add and name.
  claim @layers_match_history()
  claim @makers_match_history()
  claim @uses_match_history()

pub proof fn no_two_nodes_share_a_label(tree: Tree, a: Id<Node>, b: Id<Node>, label: Text) {
  claim if tree.labels_of(a).has(label) and tree.labels_of(b).has(label) { a == b }
}

// Whatever a value in the tree points at, `dump` can find it.
pub proof fn no_reference_dangles(tree: Tree, id: Id<Node>, property: Text, target: Target) {
  claim if tree.nodes.get(id) is some(node) and node.properties.get(property) is some(assigned) {
    if assigned.refers_to(target) { tree.find(target) is not none }
  }
}

// A node is found by its parent and its name. Only the root has no parent.
data Place { parent: Id<Node>?, name: Text }

// What a text or a command asked for and didn't find. A fragment or a dump asks for a node, even by
// its label.
pub type Missing = node(Target) | label(Text)

pub Missing is Shown {
  fn text(self) -> Text {
    match self {
      :node(target) => "there is no node {target.text()}"
      :label(label) => "there is no label {label}"
    }
  }
}

// Why an overlay doesn't fit a tree.
pub type Conflict =
  | already_loaded
  | missing(Missing)
  | label_taken(label: Text, path: Text)
  | too_deep

pub Conflict is Shown {
  fn text(self) -> Text {
    match self {
      :already_loaded => "an overlay of that name is already loaded"
      :missing(missing) => missing.text()
      :label_taken(label, path) => "the label {label} is already on {path}"
      :too_deep => "nodes may be at most {max_node_depth} deep"
    }
  }
}

// The conflict for a reference in a value, when what it points at is missing.
fn dangling(target: Target) -> Conflict {
  match target {
    :label(label) => :missing(:label(label))
    :path(_) => :missing(:node(target))
  }
}

pub fn Tree.new() -> Tree {
  var nodes = NamedIdMap<Place, Node>.new()
  top = Node { name: "/", depth: 0, path: proof_only(:root) }
  root = nodes.find_or_add_by(Place { parent: none, name: "/" }, _ => top)
  Tree { root, nodes }
}

pub fn Tree.node(self, id: Id<Node>) -> read Node { @nodes.at(id) }

// Children and labels are listed in the order they were added.
pub fn Tree.children_of(self, node: Id<Node>) -> [Id<Node>] {
  claim if @nodes.has(node) {
    every name: Text {
      path = NodePath.child(@node_path(node), name)
      exists(@history, :node(path)) == any child in result { @is_at(child, path) }
    }
  }

  claim every child in result { @is_at(child, :child(@node_path(node), @node(child).name)) }

  @children.members_of(node)
}

pub fn Tree.labels_of(self, node: Id<Node>) -> List<Text> {
  claim if @nodes.has(node) {
    every label: Text {
      result.has(label) == (holder_of(@history, label) == @node_path(node))
    }
  }

  @node_labels.members_of(node).map(label => copy @labels.at(label).name)
}

pub fn Tree.path_of(self, node: Id<Node>) -> Text { Target.path(@names_down_to(node)).text() }

fn Tree.names_down_to(self, node: Id<Node>) -> List<Text> {
  parent = @children.owner_of(node) else return []

  // allow(may-not-terminate): a parent is one level nearer the root.
  var names = @names_down_to(parent)
  names.push(@node(node).name)
  names
}

pub fn Tree.find(self, target: Target) -> Id<Node>? {
  claim (result is not none) == exists(@history, history.named_by(target))
  claim if result is some(node) { @is_at(node, start_of(@history, target)) }

  match target {
    :label(label) => @find_by_label(label)
    :path(names) => {
      var node = @root
      for at, name in names {
        invariant @is_at(node, history.path_from(names[..at]))

        proof history.ancestors_exist(@history, names, at + 1)
        node = try @find_child(node, name)
      }

      node
    }
  }
}

fn Tree.find_by_label(self, label: Str) -> Id<Node>? {
  @node_labels.owner_of(try @labels.find(label))
}

fn Tree.find_child(self, parent: Id<Node>, name: Str) -> Id<Node>? {
  @nodes.find(Place { parent, name })
}

pub spec fn Tree.has_layer(self, name: Str) -> Bool { @layers.find(name) is not none }

// Returns the tree with the overlay applied, as a new layer of that name.
pub fn Tree.with_overlay(take self, name: Str, applied: Overlay) -> Tree fails Conflict {
  spec steps = history.steps_of(old @history, name, applied)
  claim succeeds == (not @has_layer(name) and is_allowed(@history + steps))
  claim if succeeds { identical(result.history, @history + steps) }
  claim if succeeds {
    every other: Text {
      result.has_layer(other) == (@has_layer(other) or other == name)
    }
  }

  var tree = self
  layer = tree.layers.add(name, Layer {}) else fail Conflict.already_loaded

  // Properties come last, since they may refer to what's further down in the overlay.
  starts = tree.add_all_nodes(layer, applied.fragments)
  tree.set_all_properties(layer, starts, applied.fragments)
  tree
}

// Adds the nodes and labels, and returns the node that each fragment starts at.
fn Tree.add_all_nodes(edit self, layer: Id<Layer>, fragments: [Fragment]) -> List<Id<Node>>
    fails Conflict {
  spec by = (old self).name_of(layer)
  spec steps = history.first_pass(old @history, by, fragments)
  proved require @layers.has(layer)
  claim if succeeds { @took(old self, steps) } else { (old self).refuses(steps) }
  claim if succeeds { @has_starts(by, result, fragments) } else { @took_part(old self, steps) }

  var starts = List<Id<Node>>()
  for at, fragment in fragments {
    invariant @took(old self, history.first_pass(old @history, by, fragments[..at]))
    invariant @has_starts(by, starts, fragments[..at])

    spec reaching = history.target_steps(by, fragment.target)
    spec below = history.node_steps(by, start_of(@history, fragment.target), fragment.block)
    proof history.first_pass_grows(old @history, by, fragments, at + 1)
    prove @is_due(reaching + below, old self, steps)

    node = @use_target(layer, fragment.target) else fail Conflict.missing(:node(fragment.target))
    proof history.steps_add(@history, below)
    @add_nodes_and_labels(layer, node, fragment.block)
    starts.push(node)
  }

  starts
}

fn Tree.set_all_properties(edit self, layer: Id<Layer>, starts: [Id<Node>], fragments: [Fragment])
    fails Conflict {
  spec by = (old self).name_of(layer)
  spec steps = history.second_pass(old @history, by, fragments)
  proved require @layers.has(layer) and @has_starts(by, starts, fragments)
  claim if succeeds { @took(old self, steps) } else { (old self).refuses(steps) }

  for at, fragment in fragments {
    invariant @took(old self, history.second_pass(old @history, by, fragments[..at]))

    spec below = history.property_steps(by, @node_path(starts[at]), fragment.block)
    prove @is_due(below, old self, steps)
    @set_properties(layer, starts[at], fragment.block)
  }
}

// Each `use_` method finds a node, and records what the layer relied on to find it.
fn Tree.use_target(edit self, layer: Id<Layer>, target: Target) -> Id<Node>? {
  spec by = (old self).name_of(layer)
  spec steps = history.target_steps(by, target)
  proved require @layers.has(layer)
  claim if result is none { (old self).refuses(steps) } else { @took(old self, steps) }
  claim if result is none { @took_part(old self, steps) }
  claim if result is some(node) {
    @is_start(node, target) and @is_at(node, start_of(old @history, target))
  }

  match target {
    :label(label) => @use_label(layer, label)
    :path(names) => {
      var node = @root
      for at, name in names {
        invariant @took(old self, history.path_steps(by, names[..at]))
        invariant @is_at(node, history.path_from(names[..at]))

        spec next = Step { by, action: :need(:node(:child(@node_path(node), name))) }
        proof history.path_steps_grow(by, names, at + 1)
        prove @is_due([next], old self, steps)
        node = try @use_child(layer, node, name)
      }

      node
    }
  }
}

// The label and its node may have come from different layers, and this references both.
fn Tree.use_label(edit self, layer: Id<Layer>, name: Str) -> Id<Node>? {
  spec step = Step { by: (old self).name_of(layer), action: :need(:label(name)) }
  proved require @layers.has(layer)
  claim if result is none { (old self).refuses([step]) } else { @took(old self, [step]) }
  claim if result is some(node) {
    @nodes.has(node) and holder_of(old @history, name) == @node_path(node)
  }

  label = try @labels.find(name)
  node = try @node_labels.owner_of(label)
  _ = @label_uses.add(layer, label, ())
  _ = @node_uses.add(layer, node, ())
  @history = proof_only(@history + [step])
  node
}

fn Tree.use_child(edit self, layer: Id<Layer>, parent: Id<Node>, name: Str) -> Id<Node>? {
  spec path = NodePath.child((old self).node_path(parent), name)
  spec step = Step { by: (old self).name_of(layer), action: :need(:node(path)) }
  proved require @layers.has(layer) and @nodes.has(parent)
  claim if result is none { (old self).refuses([step]) } else { @took(old self, [step]) }
  claim if result is some(child) { @is_at(child, path) }

  child = try @find_child(parent, name)
  _ = @node_uses.add(layer, child, ())
  @history = proof_only(@history + [step])
  child
}

fn Tree.add_nodes_and_labels(edit self, layer: Id<Layer>, node: Id<Node>, block: Block)
    fails Conflict {
  spec by = (old self).name_of(layer)
  spec path = (old self).node_path(node)
  spec steps = history.node_steps(by, path, block)
  proved require @layers.has(layer) and @nodes.has(node)
  claim if succeeds { @took(old self, steps) } else { (old self).refuses(steps) }
  claim if fails { @took_part(old self, steps) }

  for at, label in block.labels {
    invariant @took(old self, history.label_steps(by, path, block.labels[..at]))

    prove @is_due([Step { by, action: :put_label(path, label) }], old self, steps)
    @add_label(layer, node, label)
  }

  spec labeling = history.label_steps(by, path, block.labels)
  for at, child in block.children {
    invariant @took(old self, labeling + history.child_steps(by, path, block.children[..at]))

    spec opening = [Step { by, action: :open(path, child.name) }]
    spec below = history.node_steps(by, :child(path, child.name), child.block)
    prove @is_due(opening + below, old self, steps)
    prove @is_due(opening, old self, steps)

    child_node = @open_child(layer, node, child.name)

    // If it stops anywhere below, it has taken part of all the steps.
    prove @is_due(below, old self, steps) and (old @history).is_prefix_of(@history)
    @add_nodes_and_labels(layer, child_node, child.block)
  }
}

// Returns the child of that name, and adds it first if it's missing.
fn Tree.open_child(edit self, layer: Id<Layer>, parent: Id<Node>, name: Str) -> Id<Node>
    fails Conflict {
  spec above = (old self).node_path(parent)
  spec path = NodePath.child(above, name)
  spec step = Step { by: (old self).name_of(layer), action: :open(above, name) }
  proved require @layers.has(layer) and @nodes.has(parent)
  claim if succeeds { @took(old self, [step]) } else { (old self).refuses([step]) }
  claim if succeeds { @is_at(result, path) } else { identical(self, old self) }

  if @find_child(parent, name) is some(child) {
    proof history.depth_is_limited(@history, above, name)
    _ = @node_uses.add(layer, child, ())
    @history = proof_only(@history + [step])
    return child
  }

  depth = @node(parent).depth
  if depth >= max_node_depth { fail Conflict.too_deep }

  prove every id: Id<Node> { not @is_at(id, path) }

  child = @nodes.add(
    Place { parent, name },
    Node { name, depth: depth + 1, path: proof_only(path) },
  ) else panic("the parent had no child of that name")
  @children.put(parent, child)
  @layer_nodes.put(layer, child)
  @history = proof_only(@history + [step])
  child
}

fn Tree.add_label(edit self, layer: Id<Layer>, node: Id<Node>, name: Str) fails Conflict {
  spec path = (old self).node_path(node)
  spec step = Step { by: (old self).name_of(layer), action: :put_label(path, name) }
  proved require @layers.has(layer) and @nodes.has(node)
  claim if succeeds { @took(old self, [step]) } else { (old self).refuses([step]) }
  claim if fails { identical(self, old self) }

  if @labels.find(name) is some(label) {
    holder = @node_labels.owner_of(label) else panic("every label is on a node")
    if holder != node { fail Conflict.label_taken(name, @path_of(holder)) }

    _ = @label_uses.add(layer, label, ())  // The node was referenced on the way here.
  } else {
    label = @labels.add(name, Label { name }) else panic("no label had that name")
    @node_labels.put(node, label)
    @layer_labels.put(layer, label)
  }

  @history = proof_only(@history + [step])
}

fn Tree.set_properties(edit self, layer: Id<Layer>, node: Id<Node>, block: Block) fails Conflict {
  spec by = (old self).name_of(layer)
  spec path = (old self).node_path(node)
  spec steps = history.property_steps(by, path, block)
  proved require @layers.has(layer) and @nodes.has(node) and @has_nodes_and_labels(by, node, block)
  claim if succeeds { @took(old self, steps) } else { (old self).refuses(steps) }

  for at, property in block.properties {
    invariant @took(old self, history.settings(by, path, block.properties[..at]))

    prove @is_due(history.setting_steps(by, path, property), old self, steps)
    @set_property(layer, node, property)
  }

  spec own = history.settings(by, path, block.properties)
  for at, child in block.children {
    invariant @took(old self, own + history.child_settings(by, path, block.children[..at]))

    spec below = history.property_steps(by, :child(path, child.name), child.block)
    prove @is_due(below, old self, steps)
    proof history.child_was_added(old @history, by, path, block, at)
    child_node = @find_child(node, child.name) else panic("the nodes were added first")
    @set_properties(layer, child_node, child.block)
  }
}

fn Tree.set_property(edit self, layer: Id<Layer>, node: Id<Node>, property: Property)
    fails Conflict {
  spec by = (old self).name_of(layer)
  spec path = (old self).node_path(node)
  spec steps = history.setting_steps(by, path, property)
  proved require @layers.has(layer) and @nodes.has(node)
  claim if succeeds { @took(old self, steps) } else { (old self).refuses(steps) }

  referenced = property.value.targets()
  for at, target in referenced {
    invariant every done in referenced[..at] { exists(@history, history.named_by(done)) }
    invariant @took(old self, history.citations(by, referenced[..at]))

    prove @is_due(history.target_steps(by, target), old self, steps)
    if @use_target(layer, target) is none { fail dangling(target) }
  }

  spec setting = Step { by, action: :set(path, property.name, property.value) }
  prove every target: Target {
    if property.value.refers_to(target) { exists(@history, history.named_by(target)) }
  }

  prove every thing: Thing {
    exists(@history + [setting], thing) == exists(@history, thing)
  }

  @nodes.at(node).properties[property.name] = property.value
  @history = proof_only(@history + [setting])
}

// Returns the labels and nodes that were added by the layer `maker` and are referenced by the layer
// `user`.
pub fn Tree.references(self, user: Str, maker: Str) -> List<Reference> {
  proved require @has_layer(user) and @has_layer(maker)
  claim every reference: Reference {
    result.has(reference) == @is_reference(reference, user, maker)
  }

  claim (not result.is_empty()) == history.references(@history, user, maker)

  user_layer = @layers.find(user) else panic("the user is a layer of this tree")
  maker_layer = @layers.find(maker) else panic("the maker is a layer of this tree")

  labels = @label_uses.rights_of(user_layer).filter(id => @layer_labels.owner_of(id) == maker_layer)
  nodes = @node_uses.rights_of(user_layer).filter(id => @layer_nodes.owner_of(id) == maker_layer)
  found = labels.map(id => Reference.label(id)) + nodes.map(id => Reference.node(id))

  prove every id: Id<Label> { labels.has(id) == @is_reference(:label(id), user, maker) }
  prove every id: Id<Node> { nodes.has(id) == @is_reference(:node(id), user, maker) }
  prove every id: Id<Label> { found.has(:label(id)) == labels.has(id) }
  prove every id: Id<Node> { found.has(:node(id)) == nodes.has(id) }
  prove every reference: Reference {
    found.has(reference) == @is_reference(reference, user, maker)
  }

  prove if found.first() is some(first) { @is_reference(first, user, maker) }
  proof @references_have_ids(user, maker)
  found
}

pub fn Tree.describe(self, reference: Reference) -> Text {
  match reference {
    :label(label) => "label {@labels.at(label).name}"
    :node(node) => "node {@path_of(node)}"
  }
}
