// Applies an overlay again after an earlier one's text has changed, unless that has broken it.
part of tree

// Applies an overlay that's a layer of `previous`. A broken one is taken out again, since copying
// the tree for each of hundreds of overlays would take too long.
pub fn Tree.reapply(edit self, name: Str, applied: Overlay, previous: Tree) fails Conflict {
  spec steps = history.steps_of(old @history, name, applied)
  proved require not @has_layer(name)
  proved require history.has_first_pass_of(previous.history, name, applied.fragments)
  claim fails == history.is_broken(previous.history, old @history, name, applied)
  claim identical(@history, if succeeds { old @history + steps } else { old @history })
  claim every other: Text {
    @has_layer(other) == ((old self).has_layer(other) or (succeeds and other == name))
  }

  // An overlay that isn't broken gives the same tree as if it had been loaded.
  claim if succeeds {
    if (old self).with_overlay(name, applied) returns tree { identical(self, tree) }
  }

  layer = @layers.add(name, Layer {}) else fail Conflict.already_loaded

  // Every check comes before the first property is set, since that can't be undone.
  starts = {
    reached = @add_all_nodes(layer, applied.fragments)
    proof history.second_pass_needs_targets(@history, name, applied.fragments)
    for fragment in applied.fragments { @check_values(fragment.block) }
    if @find_lost(name, applied, previous) is some(lost) {
      fail Conflict.missing(@as_missing(lost))
    }

    reached
  } catch conflict {
    proof history.first_pass_sets_nothing(old @history, name, applied.fragments)
    @remove_layer(layer, proof_only(old self))
    fail conflict
  }

  @set_all_properties(layer, starts, applied.fragments)
}

// Fails just as `set_properties` would.
fn Tree.check_values(self, block: Block) fails Conflict {
  claim succeeds == history.resolves(@history, block)

  for property in block.properties {
    for target in property.value.targets() {
      if @find(target) is none { fail dangling(target) }
    }
  }

  for child in block.children { @check_values(child.block) }
}

// Returns what the layer has added itself at the first place in its text where, in `previous`, it
// found another's node or label.
fn Tree.find_lost(self, name: Str, applied: Overlay, previous: Tree) -> Reference? {
  proved require history.has_first_pass_of(@history, name, applied.fragments)
  proved require history.has_first_pass_of(previous.history, name, applied.fragments)
  claim (result is not none)
    == history.has_lost(previous.history, @history, name, applied.fragments)
  claim if result is some(lost) { @thing_at(lost) is not none }

  before = previous.mentions(proof_only(name), applied)
  proof history.mentions_line_up(previous.history, @history, applied.fragments)
  for at, now in @mentions(proof_only(name), applied) {
    if @is_added_by(now, name) and not previous.is_added_by(before[at], name) { return now }
  }

  none
}

fn Tree.as_missing(self, lost: Reference) -> Missing {
  match lost {
    :label(label) => :label(@labels.at(label).name)
    :node(node) => :node(:path(@names_down_to(node)))
  }
}

fn Tree.is_added_by(self, reference: Reference, name: Str) -> Bool {
  claim if @thing_at(reference) is some(thing) { result == (maker_of(@history, thing) == name) }

  maker = match reference {
    :label(label) => @layer_labels.owner_of(label)
    :node(node) => @layer_nodes.owner_of(node)
  }

  maker is some(layer) and @layers.name_of(layer) == name
}

// Returns what each `label:` and each `name { };` stands for, in the order they're written. The
// overlay's nodes and labels have to be in the tree.
fn Tree.mentions(self, by: ProofOnly<Text>, applied: Overlay) -> List<Reference> {
  proved require history.has_first_pass_of(@history, by, applied.fragments)
  claim @stands_for(result, history.mentions(@history, applied.fragments))

  var found = List<Reference>()
  for at, fragment in applied.fragments {
    invariant @stands_for(found, history.mentions(@history, applied.fragments[..at]))

    @list_labels(edit found, fragment.block.labels)
    start = @find(fragment.target) else panic("the overlay's targets are in the tree")
    @list_children(edit found, by, start, fragment.block)
  }

  found
}

fn Tree.list_labels(self, edit found: List<Reference>, names: [Text]) {
  proved require every name in names { exists(@history, :label(name)) }
  claim @has_listed(old found, found, history.label_mentions(names))

  for name in names {
    found.push(:label(@labels.find(name) else panic("the overlay's labels are in the tree")))
  }
}

fn Tree.list_children(
  self,
  edit found: List<Reference>,
  by: ProofOnly<Text>,
  parent: Id<Node>,
  block: Block,
) {
  spec path = @node_path(parent)
  proved require @nodes.has(parent) and @has_nodes_and_labels(by, parent, block)
  claim @has_listed(old found, found, history.child_mentions(path, block.children))

  for at, child in block.children {
    invariant @has_listed(old found, found, history.child_mentions(path, block.children[..at]))

    proof history.child_was_added(@history, by, path, block, at)
    proof history.labels_were_added(@history, by, :child(path, child.name), child.block)
    @list_labels(edit found, child.block.labels)
    node = @find_child(parent, child.name) else panic("the overlay's nodes are in the tree")
    found.push(:node(node))
    @list_children(edit found, by, node, child.block)
  }
}

// Takes out the latest layer, which hasn't set any property.
fn Tree.remove_layer(edit self, layer: Id<Layer>, earlier: ProofOnly<Tree>) {
  spec by = (old self).name_of(layer)
  proved require @layers.has(layer) and history.only_adds_to(@history, earlier.history, by)
  claim identical(@history, earlier.history)
  claim every other: Text {
    @has_layer(other) == ((old self).has_layer(other) and other != by)
  }

  proof history.undoing(@history, earlier.history, by)
  proof @layer_is_removable(layer, earlier)
  @node_uses.remove_left(layer)
  @label_uses.remove_left(layer)
  remove_owned(layer, edit @layer_labels, edit @node_labels, edit @labels)
  remove_owned(layer, edit @layer_nodes, edit @children, edit @nodes)
  _ = @layers.remove(layer)
  @history = proof_only(earlier.history)

  // All that's left is as it was, and so has the same maker.
  prove every id: Id<Layer> {
    if @layers.has(id) {
      @name_of(id) == (old self).name_of(id) and @name_of(id) != by
    }
  }

  prove every id: Id<Node> {
    if @nodes.has(id) { @node_path(id) == (old self).node_path(id) }
  }

  prove every id: Id<Node> {
    if @nodes.get(id) is some(node) { @is_maker(@layer_nodes.owner_of(id), :node(node.path)) }
  }

  prove every id: Id<Label> {
    if @labels.get(id) is some(label) { @is_maker(@layer_labels.owner_of(id), :label(label.name)) }
  }
}

// Removes the nodes or the labels that the layer added, with the links to the nodes they're on.
fn remove_owned<N: Key + Copy + Owned, T>(
  layer: Id<Layer>,
  edit makers: Groups<Layer, T>,
  edit holders: Groups<Node, T>,
  edit items: NamedIdMap<N, T>,
) {
  claim every id: Id<T> {
    if (old makers).owner_of(id) == layer {
      not items.has(id) and makers.owner_of(id) is none and holders.owner_of(id) is none
    } else {
      identical(items.get(id), (old items).get(id))
        and makers.owner_of(id) == (old makers).owner_of(id)
        and holders.owner_of(id) == (old holders).owner_of(id)
    }
  }

  claim every name: N {
    items.find(name) == match (old items).find(name) {
      some(id) if (old makers).owner_of(id) != layer => some(id)
      else => none
    }
  }

  owned = makers.remove_owner(layer)
  for at, member in owned {
    invariant every id: Id<T> {
      if owned[..at].has(id) {
        not items.has(id) and holders.owner_of(id) is none
      } else {
        identical(items.get(id), (old items).get(id))
          and holders.owner_of(id) == (old holders).owner_of(id)
      }
    }

    invariant every name: N {
      items.find(name) == match (old items).find(name) {
        some(id) if not owned[..at].has(id) => some(id)
        else => none
      }
    }

    _ = holders.remove_member(member)
    _ = items.remove(member)
  }
}
