// Applies an overlay again after an earlier one's text has changed, unless that has broken it.
part of tree

// Applies an overlay that's a layer of `previous`. A broken one is taken out again, since copying
// the tree for each of hundreds of overlays would take too long.
pub fn Tree.reapply(edit self, name: Str, applied: Overlay, previous: Tree) fails Conflict {
  layer = @layers.add(name, Layer {}) else fail Conflict.already_loaded

  // Every check comes before the first property is set, since that can't be undone.
  targets = @add_and_check_nodes(layer, name, applied, previous) catch conflict {
    @remove_layer(layer)
    fail conflict
  }

  @set_all_properties(layer, targets, applied.fragments)
}

fn Tree.add_and_check_nodes(
  edit self,
  layer: Id<Layer>,
  name: Str,
  applied: Overlay,
  previous: Tree,
) -> List<Id<Node>> fails Conflict {
  targets = @add_all_nodes(layer, applied.fragments)
  for fragment in applied.fragments { @check_values(fragment.block) }
  if @find_lost(name, applied, previous) is some(lost) { fail Conflict.lost(@describe(lost)) }
  targets
}

// Fails just as `set_properties` would.
fn Tree.check_values(self, block: Block) fails Conflict {
  for property in block.properties {
    for label in property.value.labels() {
      if @labels.find(label) is none { fail Conflict.unresolved(label) }
    }
  }

  for child in block.children { @check_values(child.block) }
}

// Returns what the layer has added itself at the first place in its text where, in `previous`, it
// found another's node or label.
fn Tree.find_lost(self, name: Str, applied: Overlay, previous: Tree) -> Reference? {
  before = previous.mentions(applied)
  for at, now in @mentions(applied) {
    if @is_added_by(now, name) and not previous.is_added_by(before[at], name) { return now }
  }

  none
}

fn Tree.is_added_by(self, reference: Reference, name: Str) -> Bool {
  maker = match reference {
    :label(label) => @layer_labels.owner_of(label)
    :node(node) => @layer_nodes.owner_of(node)
  }

  maker is some(layer) and @layers.name_of(layer) == name
}

// Returns what each `label:` and each `name { };` stands for, in the order they're written. The
// overlay's nodes and labels have to be in the tree.
fn Tree.mentions(self, applied: Overlay) -> List<Reference> {
  var found = List<Reference>()
  for fragment in applied.fragments {
    @list_labels(edit found, fragment.block.labels)
    start = @find(fragment.target) else panic("the overlay's targets are in the tree")
    @list_children(edit found, start, fragment.block.children)
  }

  found
}

fn Tree.list_labels(self, edit found: List<Reference>, names: [Text]) {
  for name in names {
    found.push(:label(@labels.find(name) else panic("the overlay's labels are in the tree")))
  }
}

fn Tree.list_children(self, edit found: List<Reference>, parent: Id<Node>, children: [Child]) {
  for child in children {
    @list_labels(edit found, child.block.labels)
    node = @find_child(parent, child.name) else panic("the overlay's nodes are in the tree")
    found.push(:node(node))
    @list_children(edit found, node, child.block.children)
  }
}

// Takes out the latest layer, which hasn't set any property.
fn Tree.remove_layer(edit self, layer: Id<Layer>) {
  @node_uses.remove_left(layer)
  @label_uses.remove_left(layer)
  for label in @layer_labels.remove_owner(layer) {
    _ = @node_labels.remove_member(label)
    _ = @labels.remove(label)
  }

  for node in @layer_nodes.remove_owner(layer) {
    _ = @children.remove_member(node)
    _ = @nodes.remove(node)
  }

  _ = @layers.remove(layer)
}
