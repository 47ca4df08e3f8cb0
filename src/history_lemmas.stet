// Facts about histories that the proofs need.
part of history

pub proof fn start_is_allowed(start: [Step], whole: [Step]) {
  about is_allowed(start), is_allowed(whole)
  claim if start.is_prefix_of(whole) and is_allowed(whole) { is_allowed(start) }
}

pub proof fn depth_is_limited(history: [Step], parent: NodePath, name: Str) {
  claim if is_allowed(history) and exists(history, :node(:child(parent, name))) {
    parent.depth() < max_node_depth
  }
}

pub proof fn holders_stay(start: [Step], rest: [Step], label: Str) {
  claim if holder_of(start, label) is some(holder) { holder_of(start + rest, label) == holder }
}

pub proof fn makers_stay(start: [Step], rest: [Step], thing: Thing) {
  claim if maker_of(start, thing) is some(maker) { maker_of(start + rest, thing) == maker }
}

pub proof fn steps_add(start: [Step], steps: [Step]) { claim has_added(start + steps, steps) }

pub proof fn child_was_added(history: [Step], by: Str, path: NodePath, block: Block, at: Int) {
  require 0 <= at < block.children.size, has_added(history, node_steps(by, path, block))

  spec child = block.children[at]
  claim exists(history, :node(:child(path, child.name)))
  claim has_added(history, node_steps(by, :child(path, child.name), child.block))

  before = label_steps(by, path, block.labels) + child_steps(by, path, block.children[..at])
  opening = Step { by, action: :open(path, child.name) }
  below = node_steps(by, :child(path, child.name), child.block)
  prove (before + [opening] + below).is_prefix_of(node_steps(by, path, block))
}

pub proof fn path_steps_grow(by: Str, names: [Text], count: Int) {
  require 0 <= count <= names.size
  claim path_steps(by, names[..count]).is_prefix_of(path_steps(by, names))

  if count < names.size { path_steps_grow(by, names[..names.size - 1], count) }
}

pub proof fn first_pass_grows(history: [Step], by: Str, fragments: [Fragment], count: Int) {
  require 0 <= count <= fragments.size
  claim first_pass(history, by, fragments[..count]).is_prefix_of(first_pass(history, by, fragments))

  if count < fragments.size {
    first_pass_grows(history, by, fragments[..fragments.size - 1], count)
  }
}

pub proof fn ancestors_exist(history: [Step], names: [Text], count: Int) {
  require 0 <= count <= names.size, has_parents(history)
  claim if exists(history, :node(path_from(names))) {
    exists(history, :node(path_from(names[..count])))
  }

  if count < names.size { ancestors_exist(history, names[..names.size - 1], count) }
}

proof fn node_steps_are_by(by: Str, path: NodePath, block: Block) {
  about node_steps(by, path, block)
  claim are_by(node_steps(by, path, block), by)

  prove every child in block.children {
    are_by(node_steps(by, :child(path, child.name), child.block), by)
  } by {
    node_steps_are_by(by, :child(path, child.name), child.block)
  }
}

proof fn property_steps_are_by(by: Str, path: NodePath, block: Block) {
  about property_steps(by, path, block)
  claim are_by(property_steps(by, path, block), by)

  prove every child in block.children {
    are_by(property_steps(by, :child(path, child.name), child.block), by)
  } by {
    property_steps_are_by(by, :child(path, child.name), child.block)
  }
}

// The rest show that an overlay which no other references can be taken out.

proof fn uses_stay(start: [Step], rest: [Step], user: Str, thing: Thing) {
  claim if uses(start, user, thing) { uses(start + rest, user, thing) }
  claim if not has_steps_by(rest, user) {
    uses(start + rest, user, thing) == uses(start, user, thing)
  }
}

pub proof fn references_stay(start: [Step], rest: [Step], user: Str, maker: Str) {
  claim if references(start, user, maker) { references(start + rest, user, maker) }
  claim if not has_steps_by(rest, user) {
    references(start + rest, user, maker) == references(start, user, maker)
  }

  prove every thing: Thing {
    if uses(start, user, thing) {
      uses(start + rest, user, thing) and maker_of(start + rest, thing) == maker_of(start, thing)
    }
  } by {
    uses_stay(start, rest, user, thing)
    makers_stay(start, rest, thing)
    root_has_no_maker(start + rest)
  }

  prove every thing: Thing {
    if uses(start + rest, user, thing) and not has_steps_by(rest, user) { uses(start, user, thing) }
  }
}

proof fn root_has_no_maker(history: [Step]) { claim maker_of(history, :node(:root)) is none }

pub proof fn start_is_spare(start: [Step], rest: [Step], gone: Str) {
  require is_spare(start + rest, gone)
  claim is_spare(start, gone)

  prove every step in start { step.by == gone or not references(start, step.by, gone) } by {
    references_stay(start, rest, step.by, gone)
  }
}

proof fn others_keep_makers(history: [Step], gone: Str, thing: Thing) {
  claim if maker_of(history, thing) != gone {
    maker_of(without(history, gone), thing) == maker_of(history, thing)
  }
}

proof fn others_keep_holders(history: [Step], gone: Str, label: Str) {
  claim if maker_of(history, :label(label)) != gone {
    holder_of(without(history, gone), label) == holder_of(history, label)
  }
}

// All that another overlay's step names is still there, so the step is still allowed.
pub proof fn rest_is_allowed(history: [Step], gone: Str) {
  require is_allowed(history), is_spare(history, gone)
  claim is_allowed(without(history, gone))

  if history.last() is some(last) {
    earlier = history[..history.size - 1]
    start_is_spare(earlier, [last], gone)  // Nothing referenced it one step ago either.
    rest_is_allowed(earlier, gone)
    if last.by != gone {
      prove every thing: Thing {
        if names(earlier, last.action, thing) { maker_of(earlier, thing) != gone }
      }

      if last.action is :need(thing) { others_keep_makers(earlier, gone, thing) }
      if last.action is :put_label(_, label) { others_keep_holders(earlier, gone, label) }
    }
  }
}

// No fragment starts at a label of the overlay that's going.
spec fn start_elsewhere(history: [Step], fragments: [Fragment], gone: Str) -> Bool {
  every each in fragments {
    if each.target is :label(label) { maker_of(history, :label(label)) != gone }
  }
}

proof fn targets_are_used(history: [Step], by: Str, fragments: [Fragment], at: Int) {
  require 0 <= at < fragments.size
  claim if fragments[at].target is :label(label) and exists(history, :label(label)) {
    uses(history + first_pass(history, by, fragments), by, :label(label))
  }

  if fragments[at].target is :label(label) {
    before = history + first_pass(history, by, fragments[..at])
    through = before + [Step { by, action: :need(:label(label)) }]
    whole = history + first_pass(history, by, fragments)
    first_pass_grows(history, by, fragments, at + 1)
    makers_stay(history, first_pass(history, by, fragments[..at]), :label(label))
    uses_stay(through, whole[through.size..], by, :label(label))
  }
}

proof fn new_makers(start: [Step], rest: [Step], thing: Thing) {
  claim if maker_of(start + rest, thing) is some(maker) {
    maker_of(start, thing) == maker or has_steps_by(rest, maker)
  }
}

proof fn start_is_kept(history: [Step], own: [Step], target: Target, gone: Str) {
  require not has_steps_by(own, gone)
  require if target is :label(label) { maker_of(history, :label(label)) != gone } else { true }
  claim start_of(without(history, gone) + own, target) == start_of(history + own, target)

  prove identical(without(history + own, gone), without(history, gone) + own)

  if target is :label(label) {
    new_makers(history, own, :label(label))
    others_keep_holders(history + own, gone, label)
  }
}

proof fn first_pass_is_kept(history: [Step], by: Str, fragments: [Fragment], gone: Str) {
  require by != gone, start_elsewhere(history, fragments, gone)
  claim identical(
    first_pass(without(history, gone), by, fragments),
    first_pass(history, by, fragments),
  )

  if fragments.last() is some(last) {
    earlier = fragments[..fragments.size - 1]
    first_pass_is_kept(history, by, earlier, gone)
    start_is_kept(history, first_pass(history, by, earlier), last.target, gone)
  }
}

// An overlay that doesn't reference the one that's going stands for the same steps without it.
pub proof fn steps_are_kept(history: [Step], by: Str, overlay: Overlay, gone: Str) {
  require by != gone, is_spare(history + steps_of(history, by, overlay), gone)
  claim identical(steps_of(without(history, gone), by, overlay), steps_of(history, by, overlay))

  fragments = overlay.fragments
  first = first_pass(history, by, fragments)
  second = second_pass(history + first, by, fragments)
  start_is_spare(history + first, second, gone)
  prove every at, each in fragments {
    if each.target is :label(label) { maker_of(history, :label(label)) != gone }
  } by {
    targets_are_used(history, by, fragments, at)
    if each.target is :label(label) { makers_stay(history, first, :label(label)) }
  }

  first_pass_is_kept(history, by, fragments, gone)
  prove every each in fragments {
    start_of(without(history, gone) + first, each.target) == start_of(history + first, each.target)
  } by {
    start_is_kept(history, first, each.target, gone)
  }

  prove identical(second_pass(without(history, gone) + first, by, fragments), second)
}
