// The tree of nodes that describes a board.
import idmap { Id, IdMap }

pub type Node { pub readonly name: Text }

pub type Tree { nodes: IdMap<Node>, pub readonly root: Id<Node> }
  claim @nodes.has(@root)

pub fn Tree.new() -> Tree {
  var nodes = IdMap<Node>.new()
  root = nodes.add(Node { name: "/" })
  Tree { nodes, root }
}

pub fn Tree.node(self, id: Id<Node>) -> read Node { @nodes.at(id) }
