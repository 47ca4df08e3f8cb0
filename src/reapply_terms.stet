// The terms about histories that the contracts in tree_reapply.stet use.
part of history

// All that the overlay's first pass needs or adds is there: its targets, nodes and labels.
pub spec fn has_first_pass_of(history: [Step], by: Str, fragments: [Fragment]) -> Bool {
  every each in fragments {
    exists(history, named_by(each.target))
      and has_added(history, node_steps(by, start_of(history, each.target), each.block))
  }
}

// All that the block's values point at exists.
pub spec fn resolves(history: [Step], block: Block) -> Bool {
  (every property in block.properties {
    every target in property.value.target_list() { exists(history, named_by(target)) }
  }) and every child in block.children { resolves(history, child.block) }
}

pub spec fn sets_nothing(steps: [Step]) -> Bool {
  every step in steps { step.action is not :set(_, _, _) }
}

// `whole` is `start` and then some steps by a new overlay, none of which sets a property.
pub spec fn only_adds_to(whole: [Step], start: [Step], by: Str) -> Bool {
  start.is_prefix_of(whole)
    and not has_steps_by(start, by)
    and are_by(whole[start.size..], by)
    and sets_nothing(whole[start.size..])
}
