// Facts about trees that the proofs need.
part of tree

proof fn Tree.references_have_ids(self, user: Str, maker: Str) {
  claim history.references(@history, user, maker)
    == any reference: Reference { @is_reference(reference, user, maker) }

  prove every id: Id<Node> {
    if @nodes.get(id) is some(node) { @thing_at(:node(id)) == :node(node.path) }
  }

  prove every id: Id<Label> {
    if @labels.get(id) is some(label) { @thing_at(:label(id)) == :label(label.name) }
  }

  prove every thing: Thing {
    if exists(@history, thing) {
      any reference: Reference { @thing_at(reference) == thing }
    }
  } by {
    cases thing  // A node and a label have different kinds of id.
  }
}

// The layer has just the nodes and labels that the earlier tree lacked, and nothing else needs
// them.
proof fn Tree.layer_is_removable(self, layer: Id<Layer>, earlier: Tree) {
  require @layers.has(layer) and history.only_adds_to(@history, earlier.history, @name_of(layer))
  claim every id: Id<Node> {
    if @nodes.get(id) is some(node) {
      (@layer_nodes.owner_of(id) == layer) == not exists(earlier.history, :node(node.path))
    }
  }

  claim every id: Id<Label> {
    if @labels.get(id) is some(label) {
      (@layer_labels.owner_of(id) == layer) == not exists(earlier.history, :label(label.name))
    }
  }

  claim every id: Id<Node> {
    if @children.owner_of(id) is some(parent) and @layer_nodes.owner_of(parent) == layer {
      @layer_nodes.owner_of(id) == layer
    }
  }

  claim every id: Id<Label> {
    if @node_labels.owner_of(id) is some(node) and @layer_nodes.owner_of(node) == layer {
      @layer_labels.owner_of(id) == layer
    }
  }

  claim every id: Id<Node> {
    if @nodes.get(id) is some(node) and @layer_nodes.owner_of(id) != layer {
      maker_of(earlier.history, :node(node.path))
        == @layer_nodes.owner_of(id).map(maker => @name_of(maker))
    }
  }

  claim every id: Id<Label> {
    if @labels.get(id) is some(label) and @layer_labels.owner_of(id) != layer {
      maker_of(earlier.history, :label(label.name))
        == @layer_labels.owner_of(id).map(maker => @name_of(maker))
    }
  }

  claim every name: Text {
    if exists(earlier.history, :label(name)) {
      @labels.find(name) is some(id)
        and @labels.get(id) is some(label)
        and label.name == name
        and @layer_labels.owner_of(id) != layer
    }
  }

  claim every parent: Id<Node> {
    every name: Text {
      if @nodes.has(parent) and exists(earlier.history, :node(:child(@node_path(parent), name))) {
        @nodes.find(Place { parent, name }) is some(child) and @layer_nodes.owner_of(child) != layer
      }
    }
  }

  claim every user: Id<Layer> {
    every id: Id<Node> {
      if @node_uses.has(user, id) and @layer_nodes.owner_of(id) == layer { user == layer }
    }
  }

  claim every user: Id<Layer> {
    every id: Id<Label> {
      if @label_uses.has(user, id) and @layer_labels.owner_of(id) == layer { user == layer }
    }
  }

  claim every id: Id<Node> {
    if @nodes.get(id) is some(node) {
      every _, assigned in node.properties {
        every target: Target {
          if assigned.refers_to(target) { exists(earlier.history, history.named_by(target)) }
        }
      }
    }
  }

  history.undoing(@history, earlier.history, @name_of(layer))
  earlier.values_resolve()
}

proof fn Tree.values_resolve(self) {
  claim every path: NodePath {
    every name: Text {
      every target: Target {
        if value_of(@history, path, name) is some(value) and value.refers_to(target) {
          exists(@history, history.named_by(target))
        }
      }
    }
  } by {
    prove if value_of(@history, path, name) is not none {
      any id: Id<Node> { @is_at(id, path) }
    }
  }
}
