// The terms that the tree's claims use, which tie its ids and links to its history.
part of tree

spec fn Tree.is_at(self, id: Id<Node>, path: NodePath) -> Bool {
  @nodes.get(id) is some(node) and node.path == path
}

spec fn Tree.node_path(self, id: Id<Node>) -> NodePath {
  if @nodes.get(id) is some(node) { node.path } else { :root }
}

spec fn Tree.name_of(self, id: Id<Layer>) -> Str {
  if @layers.has(id) { @layers.name_of(id) } else { "" }
}

spec fn Tree.thing_at(self, reference: Reference) -> Thing? {
  match reference {
    :label(id) => :label((try @labels.get(id)).name)
    :node(id) => :node((try @nodes.get(id)).path)
  }
}

spec fn Tree.is_reference(self, reference: Reference, user: Str, maker: Str) -> Bool {
  thing = @thing_at(reference) else return false
  uses(@history, user, thing) and maker_of(@history, thing) == maker
}

// No node or label of the history's is missing.
spec fn Tree.has_all_of_history(self) -> Bool {
  (every path: NodePath {
    if exists(@history, :node(path)) {
      any id: Id<Node> { @is_at(id, path) }
    }
  })
    and every thing: Thing {
      if thing is :label(name) and exists(@history, thing) {
        any id: Id<Label> { @labels.get(id) is some(label) and label.name == name }
      }
    }
}

// Each node is in the history, and no two have one path.
spec fn Tree.nodes_match_history(self) -> Bool {
  @is_at(@root, :root)
    and (every id: Id<Node> {
      if @nodes.get(id) is some(node) {
        exists(@history, :node(node.path)) and node.depth == node.path.depth()
      }
    })
    and (every a: Id<Node> {
      every b: Id<Node> {
        if @nodes.has(a) and @nodes.has(b) and @node_path(a) == @node_path(b) { a == b }
      }
    })
}

// A node has a child of some name just when the history has that path.
spec fn Tree.children_match_history(self) -> Bool {
  every parent: Id<Node> {
    every name: Text {
      path = NodePath.child(@node_path(parent), name)
      match @nodes.find(Place { parent, name }) {
        some(child) => @nodes.has(parent) and @is_at(child, path)
        none => not (@nodes.has(parent) and exists(@history, :node(path)))
      }
    }
  }
}

spec fn Tree.parents_match_paths(self) -> Bool {
  every id: Id<Node> {
    if @nodes.get(id) is some(node) {
      match @children.owner_of(id) {
        some(parent) => node.path == :child(@node_path(parent), node.name)
        none => node.path == :root
      }
    }
  }
}

spec fn Tree.labels_match_history(self) -> Bool {
  every name: Text {
    match @labels.find(name) {
      some(label) =>
        @node_labels.owner_of(label) is some(node) and holder_of(@history, name) == @node_path(node)
      none => holder_of(@history, name) is none
    }
  }
}

spec fn Tree.properties_match_history(self) -> Bool {
  (every id: Id<Node> {
    if @nodes.get(id) is some(node) {
      every name: Text {
        node.properties.get(name) == value_of(@history, node.path, name)
      }
    }
  })
    and every path: NodePath {
      every name: Text {
        if value_of(@history, path, name) is not none { exists(@history, :node(path)) }
      }
    }
}

spec fn Tree.layers_match_history(self) -> Bool {
  (every id: Id<Layer> {
    if @layers.has(id) { @layers.find(@layers.name_of(id)) == id }
  })
    and (every name: Text {
      match @layers.find(name) {
        some(id) => @layers.has(id) and @name_of(id) == name
        none => not history.has_steps_by(@history, name)
      }
    })
}

spec fn Tree.makers_match_history(self) -> Bool {
  (every id: Id<Node> {
    if @nodes.get(id) is some(node) { @is_maker(@layer_nodes.owner_of(id), :node(node.path)) }
  })
    and (every id: Id<Label> {
      if @labels.get(id) is some(label) {
        @is_maker(@layer_labels.owner_of(id), :label(label.name))
      }
    })
}

spec fn Tree.is_maker(self, layer: Id<Layer>?, thing: Thing) -> Bool {
  match layer {
    some(id) => maker_of(@history, thing) == @name_of(id)
    none => maker_of(@history, thing) is none
  }
}

spec fn Tree.uses_match_history(self) -> Bool {
  every user: Id<Layer> {
    if @layers.has(user) {
      (every id: Id<Node> {
        if @nodes.get(id) is some(node) {
          @node_uses.has(user, id) == uses(@history, @name_of(user), :node(node.path))
        }
      })
        and (every id: Id<Label> {
          if @labels.get(id) is some(label) {
            @label_uses.has(user, id) == uses(@history, @name_of(user), :label(label.name))
          }
        })
    }
  }
}

// The tree has come from the earlier one by these steps, and the earlier one's ids are still good.
spec fn Tree.took(self, earlier: Tree, steps: [Step]) -> Bool {
  identical(@history, earlier.history + steps) and @grew_from(earlier)
}

spec fn Tree.refuses(self, steps: [Step]) -> Bool { not is_allowed(@history + steps) }

// As `took`, but it may have stopped anywhere in the steps.
spec fn Tree.took_part(self, earlier: Tree, steps: [Step]) -> Bool {
  earlier.history.is_prefix_of(@history)
    and @history.is_prefix_of(earlier.history + steps)
    and identical(@layers, earlier.layers)
}

// These steps come next in all that the earlier tree was to take. So if one of them is refused, the
// whole list is.
spec fn Tree.is_due(self, next: [Step], earlier: Tree, steps: [Step]) -> Bool {
  (@history + next).is_prefix_of(earlier.history + steps)
}

spec fn Tree.grew_from(self, earlier: Tree) -> Bool {
  (every node: Id<Node> {
    if earlier.nodes.has(node) { @is_at(node, earlier.node_path(node)) }
  })
    and (every label: Text {
      if holder_of(earlier.history, label) is some(holder) { holder_of(@history, label) == holder }
    })
    and (every thing: Thing {
      if exists(earlier.history, thing) { exists(@history, thing) }
    })
    and identical(@layers, earlier.layers)
}

// The first pass has been over these fragments, and started each at the node that's listed for it.
spec fn Tree.has_starts(self, by: Str, starts: [Id<Node>], fragments: [Fragment]) -> Bool {
  starts.size == fragments.size and every at, node in starts {
    @is_start(node, fragments[at].target) and @has_nodes_and_labels(by, node, fragments[at].block)
  }
}

spec fn Tree.has_nodes_and_labels(self, by: Str, node: Id<Node>, block: Block) -> Bool {
  history.has_added(@history, history.node_steps(by, @node_path(node), block))
}

spec fn Tree.is_start(self, node: Id<Node>, target: Target) -> Bool {
  exists(@history, history.named_by(target)) and @is_at(node, start_of(@history, target))
}

spec fn Tree.stands_for(self, references: [Reference], things: [Thing]) -> Bool {
  references.size == things.size and every at, each in references { @thing_at(each) == things[at] }
}

spec fn Tree.has_listed(self, earlier: [Reference], now: [Reference], things: [Thing]) -> Bool {
  earlier.is_prefix_of(now) and @stands_for(now[earlier.size..], things)
}
