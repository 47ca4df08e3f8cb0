// What overlays mean, for claims to use. None of this runs, and it shares no code with the tree.
//
// An overlay's text stands for a list of small steps. A history is the steps of the base and then
// of each loaded overlay, and it decides all that's in the tree.
part history_lemmas, reapply_lemmas, reapply_terms

import ./overlay { Block, Child, Fragment, Overlay, Property }
import ./target { Target, max_node_depth }
import ./value { Value }

pub spec type NodePath = root | child(parent: NodePath, name: Text)
pub spec type Thing = node(NodePath) | label(Text)

pub spec type Action =
  | need(Thing)                 // `&label`, or a node on the way down a `&{/path}`
  | open(NodePath, name: Text)  // `name { };` in that node, which adds the child if it's missing
  | put_label(NodePath, Text)   // `label:`
  | set(NodePath, name: Text, Frozen<Value>)

// `by` is the name of the overlay, or of the base.
pub spec data Step { by: Text, action: Action }

// From text to steps.

// Nodes and labels come first, since a value may refer to what's further down.
pub spec fn steps_of(history: [Step], by: Str, overlay: Overlay) -> [Step] {
  claim are_by(result, by)

  first = first_pass(history, by, overlay.fragments)
  first + second_pass(history + first, by, overlay.fragments)
}

pub spec fn first_pass(history: [Step], by: Str, fragments: [Fragment]) -> [Step] {
  claim are_by(result, by)

  last = fragments.last() else return []
  earlier = first_pass(history, by, fragments[..fragments.size - 1])
  start = start_of(history + earlier, last.target)
  earlier + target_steps(by, last.target) + node_steps(by, start, last.block)
}

pub spec fn second_pass(history: [Step], by: Str, fragments: [Fragment]) -> [Step] {
  claim are_by(result, by)

  fragments.flat_map(each => property_steps(by, start_of(history, each.target), each.block))
}

// If the label is missing, the step that needs it is refused, and this doesn't matter.
pub spec fn start_of(history: [Step], target: Target) -> NodePath {
  match target {
    :label(label) => holder_of(history, label) else :root
    :path(names) => path_from(names)
  }
}

pub spec fn named_by(target: Target) -> Thing {
  match target {
    :label(label) => :label(label)
    :path(names) => :node(path_from(names))
  }
}

pub spec fn path_from(names: [Text]) -> NodePath {
  last = names.last() else return :root
  :child(path_from(names[..names.size - 1]), last)
}

pub spec fn target_steps(by: Str, target: Target) -> [Step] {
  claim are_by(result, by)

  match target {
    :label(label) => [Step { by, action: :need(:label(label)) }]
    :path(names) => path_steps(by, names)
  }
}

pub spec fn path_steps(by: Str, names: [Text]) -> [Step] {
  claim are_by(result, by)

  if names.is_empty() { return [] }
  path_steps(by, names[..names.size - 1]) + [Step { by, action: :need(:node(path_from(names))) }]
}

// The first pass over a block opens each node, and puts the labels on.
pub spec fn node_steps(by: Str, path: NodePath, block: Block) -> [Step] {
  label_steps(by, path, block.labels) + child_steps(by, path, block.children)
}

pub spec fn label_steps(by: Str, path: NodePath, labels: [Text]) -> [Step] {
  labels.map(label => Step { by, action: :put_label(path, label) })
}

pub spec fn child_steps(by: Str, path: NodePath, children: [Child]) -> [Step] {
  children.flat_map(child => {
    [Step { by, action: :open(path, child.name) }]
      + node_steps(by, :child(path, child.name), child.block)
  })
}

// The second pass needs each label and path that a value has, and then sets the value.
pub spec fn property_steps(by: Str, path: NodePath, block: Block) -> [Step] {
  settings(by, path, block.properties) + child_settings(by, path, block.children)
}

pub spec fn settings(by: Str, path: NodePath, properties: [Property]) -> [Step] {
  properties.flat_map(property => setting_steps(by, path, property))
}

pub spec fn child_settings(by: Str, path: NodePath, children: [Child]) -> [Step] {
  children.flat_map(child => property_steps(by, :child(path, child.name), child.block))
}

pub spec fn setting_steps(by: Str, path: NodePath, property: Property) -> [Step] {
  citations(by, property.value.target_list())
    + [Step { by, action: :set(path, property.name, property.value) }]
}

pub spec fn citations(by: Str, targets: [Target]) -> [Step] {
  targets.flat_map(target => target_steps(by, target))
}

// Which steps are allowed.

pub spec fn is_allowed(history: [Step]) -> Bool {
  last = history.last() else return true
  earlier = history[..history.size - 1]
  is_allowed(earlier) and permits(earlier, last.action)
}

pub spec fn permits(history: [Step], action: Action) -> Bool {
  match action {
    :need(thing) => exists(history, thing)
    :open(path, _) => path.depth() < max_node_depth
    :put_label(path, label) => (holder_of(history, label) else path) == path
    :set(_, _, _) => true
  }
}

pub spec fn NodePath.depth(self) -> Int {
  match self {
    :root => 0
    :child(parent, _) => parent.depth() + 1
  }
}

// What a history leaves in the tree.

pub spec fn exists(history: [Step], thing: Thing) -> Bool {
  thing == :node(:root) or maker_of(history, thing) is not none
}

// A node or a label belongs to the overlay that first added it.
pub spec fn maker_of(history: [Step], thing: Thing) -> Str? {
  claim if result is some(maker) { has_steps_by(history, maker) }

  last = try history.last()
  if maker_of(history[..history.size - 1], thing) is some(maker) { return maker }
  if last.action.adds() == thing { last.by } else { none }
}

pub spec fn Action.adds(self) -> Thing? {
  match self {
    :open(path, name) => :node(:child(path, name))
    :put_label(_, label) => :label(label)
    :need(_) | :set(_, _, _) => none
  }
}

// The node that has this label.
pub spec fn holder_of(history: [Step], label: Str) -> NodePath? {
  claim (result is not none) == exists(history, :label(label))

  last = try history.last()
  if holder_of(history[..history.size - 1], label) is some(holder) { return holder }
  if last.action is :put_label(path, put) and put == label { path } else { none }
}

pub spec fn has_parents(history: [Step]) -> Bool {
  every path: NodePath {
    if exists(history, :node(path)) and path is :child(parent, _) { exists(history, :node(parent)) }
  }
}

// All that these steps add is there.
pub spec fn has_added(history: [Step], steps: [Step]) -> Bool {
  every step in steps {
    if step.action.adds() is some(thing) { exists(history, thing) }
  }
}

// The latest value wins.
pub spec fn value_of(history: [Step], path: NodePath, name: Str) -> Frozen<Value>? {
  last = try history.last()
  if last.action is :set(at, key, value) and at == path and key == name { return value }
  value_of(history[..history.size - 1], path, name)
}

// What overlays reference.

// True if `user` references a label or a node that `maker` added.
pub spec fn references(history: [Step], user: Str, maker: Str) -> Bool {
  any thing: Thing {
    uses(history, user, thing) and maker_of(history, thing) == maker
  }
}

// True if one of the user's steps names the thing, and the thing was there already.
pub spec fn uses(history: [Step], user: Str, thing: Thing) -> Bool {
  claim if result { exists(history, thing) and has_steps_by(history, user) }

  last = history.last() else return false
  earlier = history[..history.size - 1]
  uses(earlier, user, thing)
    or (last.by == user and names(earlier, last.action, thing) and exists(earlier, thing))
}

pub spec fn names(history: [Step], action: Action, thing: Thing) -> Bool {
  match action {
    // `&label` names the label's node too.
    :need(:label(label)) => match thing {
      :label(named) => named == label
      :node(path) => holder_of(history, label) == path
    }
    :need(:node(path)) => thing == :node(path)
    :open(path, name) => thing == :node(:child(path, name))
    :put_label(_, label) => thing == :label(label)
    :set(_, _, _) => false
  }
}

pub spec fn has_steps_by(history: [Step], by: Str) -> Bool {
  any step in history { step.by == by }
}

pub spec fn are_by(steps: [Step], by: Str) -> Bool {
  every step in steps { step.by == by }
}

// Taking an overlay out.

pub spec fn without(history: [Step], gone: Str) -> [Step] {
  history.filter(step => step.by != gone)
}

// No other overlay references this one.
pub spec fn is_spare(history: [Step], gone: Str) -> Bool {
  every step in history { step.by == gone or not references(history, step.by, gone) }
}

// Applying an overlay again, after an earlier one's text has changed.

// `was` is the history from before the change, and `history` is all that now comes before the
// overlay.
pub spec fn is_broken(was: [Step], history: [Step], by: Str, overlay: Overlay) -> Bool {
  not is_allowed(history + steps_of(history, by, overlay))
    or has_lost(was, history + first_pass(history, by, overlay.fragments), by, overlay.fragments)
}

// At some place in its text, the overlay now has its own node or label where it had another's.
pub spec fn has_lost(was: [Step], now: [Step], by: Str, fragments: [Fragment]) -> Bool {
  any at, thing in mentions(now, fragments) {
    maker_of(now, thing) == by
      and mentions(was, fragments).get(at) is some(found)
      and maker_of(was, found) != by
  }
}

// What each `label:` and each `name { };` stands for, in the order they're written.
pub spec fn mentions(history: [Step], fragments: [Fragment]) -> [Thing] {
  fragments.flat_map(each => {
    label_mentions(each.block.labels)
      + child_mentions(start_of(history, each.target), each.block.children)
  })
}

pub spec fn label_mentions(labels: [Text]) -> [Thing] { labels.map(label => Thing.label(label)) }

pub spec fn child_mentions(path: NodePath, children: [Child]) -> [Thing] {
  children.flat_map(child => {
    label_mentions(child.block.labels)
      + [Thing.node(:child(path, child.name))]
      + child_mentions(:child(path, child.name), child.block.children)
  })
}
