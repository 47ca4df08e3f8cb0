// Facts about histories that the proofs of Tree.reapply need.
part of history

pub proof fn nodes_stay(start: [Step], by: Str, fragments: [Fragment], whole: [Step]) {
  require (start + first_pass(start, by, fragments)).is_prefix_of(whole), is_allowed(whole)
  claim has_first_pass_of(whole, by, fragments)

  if fragments.last() is some(last) {
    earlier = fragments[..fragments.size - 1]
    nodes_stay(start, by, earlier, whole)
    before = start + first_pass(start, by, earlier)
    reached = before + target_steps(by, last.target)
    below = node_steps(by, start_of(before, last.target), last.block)
    target_stays(before, by, last.target, whole)
    additions_stay(reached, below, whole)
  }
}

proof fn target_stays(before: [Step], by: Str, target: Target, whole: [Step]) {
  require (before + target_steps(by, target)).is_prefix_of(whole)
  require is_allowed(before + target_steps(by, target))
  claim exists(whole, named_by(target)) and start_of(whole, target) == start_of(before, target)

  match target {
    :label(label) => holders_stay(before, whole[before.size..], label)
    :path(names) => if not names.is_empty() {
      above = before + path_steps(by, names[..names.size - 1])
      makers_stay(above, whole[above.size..], named_by(target))
    }
  }
}

proof fn additions_stay(start: [Step], steps: [Step], whole: [Step]) {
  require (start + steps).is_prefix_of(whole)
  claim has_added(whole, steps)

  steps_add(start, steps)
  prove every thing: Thing {
    if exists(start + steps, thing) { exists(whole, thing) }
  } by {
    makers_stay(start + steps, whole[start.size + steps.size..], thing)
  }
}

pub proof fn labels_were_added(history: [Step], by: Str, path: NodePath, block: Block) {
  require has_added(history, node_steps(by, path, block))
  claim every label in block.labels { exists(history, :label(label)) }
}

// The second pass is allowed just when all that its values point at exists.

spec fn adds_nothing(steps: [Step]) -> Bool {
  every step in steps { step.action.adds() is none }
}

spec fn permits_all(history: [Step], steps: [Step]) -> Bool {
  every step in steps { permits(history, step.action) }
}

proof fn makers_are_unchanged(history: [Step], steps: [Step], thing: Thing) {
  claim if adds_nothing(steps) { maker_of(history + steps, thing) == maker_of(history, thing) }
}

proof fn order_is_ignored(history: [Step], steps: [Step]) {
  require is_allowed(history), adds_nothing(steps)
  claim is_allowed(history + steps) == permits_all(history, steps)

  if steps.last() is some(last) {
    earlier = steps[..steps.size - 1]
    order_is_ignored(history, earlier)
    if last.action is :need(thing) { makers_are_unchanged(history, earlier, thing) }
  }
}

// A path needs each node on the way down, and those are there if the last one is.
proof fn path_needs_node(history: [Step], by: Str, names: [Text]) {
  require has_parents(history)
  claim adds_nothing(path_steps(by, names))
  claim permits_all(history, path_steps(by, names)) == exists(history, :node(path_from(names)))

  if not names.is_empty() { path_needs_node(history, by, names[..names.size - 1]) }
}

proof fn setting_needs_targets(history: [Step], by: Str, path: NodePath, property: Property) {
  require has_parents(history)
  claim adds_nothing(setting_steps(by, path, property))
  claim permits_all(history, setting_steps(by, path, property))
    == every target in property.value.target_list() { exists(history, named_by(target)) }

  prove every target in property.value.target_list() {
    steps = target_steps(by, target)
    adds_nothing(steps) and permits_all(history, steps) == exists(history, named_by(target))
  } by {
    if target is :path(names) { path_needs_node(history, by, names) }
  }
}

proof fn block_needs_targets(history: [Step], by: Str, path: NodePath, block: Block) {
  require has_parents(history)
  claim adds_nothing(property_steps(by, path, block))
  claim permits_all(history, property_steps(by, path, block)) == resolves(history, block)

  prove every property in block.properties {
    adds_nothing(setting_steps(by, path, property))
      and permits_all(history, setting_steps(by, path, property))
        == every target in property.value.target_list() { exists(history, named_by(target)) }
  } by {
    setting_needs_targets(history, by, path, property)
  }

  prove every child in block.children {
    below = property_steps(by, :child(path, child.name), child.block)
    adds_nothing(below) and permits_all(history, below) == resolves(history, child.block)
  } by {
    block_needs_targets(history, by, :child(path, child.name), child.block)
  }
}

pub proof fn second_pass_needs_targets(history: [Step], by: Str, fragments: [Fragment]) {
  require is_allowed(history), has_parents(history)
  claim is_allowed(history + second_pass(history, by, fragments))
    == every each in fragments { resolves(history, each.block) }

  prove every each in fragments {
    steps = property_steps(by, start_of(history, each.target), each.block)
    adds_nothing(steps) and permits_all(history, steps) == resolves(history, each.block)
  } by {
    block_needs_targets(history, by, start_of(history, each.target), each.block)
  }

  order_is_ignored(history, second_pass(history, by, fragments))
}

// Any part of a first pass can be undone, by taking out what it added and what it referenced.

proof fn node_steps_set_nothing(by: Str, path: NodePath, block: Block) {
  claim sets_nothing(node_steps(by, path, block))

  prove every child in block.children {
    sets_nothing(node_steps(by, :child(path, child.name), child.block))
  } by {
    node_steps_set_nothing(by, :child(path, child.name), child.block)
  }
}

proof fn path_steps_set_nothing(by: Str, names: [Text]) {
  claim sets_nothing(path_steps(by, names))
}

pub proof fn first_pass_sets_nothing(history: [Step], by: Str, fragments: [Fragment]) {
  claim sets_nothing(first_pass(history, by, fragments))

  if fragments.last() is some(last) {
    earlier = fragments[..fragments.size - 1]
    first_pass_sets_nothing(history, by, earlier)
    start = start_of(history + first_pass(history, by, earlier), last.target)
    node_steps_set_nothing(by, start, last.block)
    if last.target is :path(names) { path_steps_set_nothing(by, names) }
  }
}

pub proof fn undoing(whole: [Step], start: [Step], by: Str) {
  require only_adds_to(whole, start, by)
  claim maker_of(whole, :node(:root)) is none by { root_has_no_maker(whole) }
  claim every thing: Thing {
    maker_of(start, thing)
      == if maker_of(whole, thing) == by { none } else { maker_of(whole, thing) }
  }

  claim every label: Text {
    if holder_of(start, label) is some(holder) { holder_of(whole, label) == holder }
  }

  claim every path: NodePath {
    every name: Text { value_of(whole, path, name) == value_of(start, path, name) }
  }

  claim every user: Text {
    every thing: Thing {
      user == by or uses(whole, user, thing) == uses(start, user, thing)
    }
  }
}

// A text has as many places in one history as in another.

proof fn child_mentions_line_up(a: NodePath, b: NodePath, children: [Child]) {
  claim child_mentions(a, children).size == child_mentions(b, children).size

  if children.last() is some(last) {
    child_mentions_line_up(a, b, children[..children.size - 1])
    child_mentions_line_up(:child(a, last.name), :child(b, last.name), last.block.children)
  }
}

pub proof fn mentions_line_up(a: [Step], b: [Step], fragments: [Fragment]) {
  claim mentions(a, fragments).size == mentions(b, fragments).size

  if fragments.last() is some(last) {
    mentions_line_up(a, b, fragments[..fragments.size - 1])
    child_mentions_line_up(start_of(a, last.target), start_of(b, last.target), last.block.children)
  }
}

// An overlay isn't broken if all that came before it is as it was.
pub proof fn unchanged_is_unbroken(was: [Step], history: [Step], by: Str, overlay: Overlay) {
  require (history + steps_of(history, by, overlay)).is_prefix_of(was), is_allowed(was)
  claim not is_broken(was, history, by, overlay)

  now = history + first_pass(history, by, overlay.fragments)
  rest = was[now.size..]
  nodes_stay(history, by, overlay.fragments, now)
  prove every each in overlay.fragments {
    start_of(was, each.target) == start_of(now, each.target)
  } by {
    if each.target is :label(label) { holders_stay(now, rest, label) }
  }

  prove every thing: Thing {
    if maker_of(now, thing) == by { maker_of(was, thing) == by }
  } by {
    makers_stay(now, rest, thing)
  }
}
