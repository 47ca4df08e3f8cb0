// Facts about histories that the proofs need.
part of history

pub proof fn start_is_allowed(start: [Step], whole: [Step]) {
  about is_allowed(start), is_allowed(whole)
  claim if start.is_prefix_of(whole) and is_allowed(whole) { is_allowed(start) }
}

pub proof fn parents_exist(history: [Step], parent: NodePath, name: Str) {
  claim if is_allowed(history) and exists(history, :node(:child(parent, name))) {
    exists(history, :node(parent)) and parent.depth() < max_node_depth
  }
}

pub proof fn holders_stay(start: [Step], rest: [Step], label: Str) {
  claim if holder_of(start, label) is some(holder) { holder_of(start + rest, label) == holder }
}

pub proof fn makers_stay(start: [Step], rest: [Step], thing: Thing) {
  claim if maker_of(start, thing) is some(maker) { maker_of(start + rest, thing) == maker }
}

pub proof fn path_steps_grow(by: Str, names: [Text], count: Int) {
  require 0 <= count <= names.size
  claim path_steps(by, names[..count]).is_prefix_of(path_steps(by, names))

  if count < names.size { path_steps_grow(by, names[..names.size - 1], count) }
}

pub proof fn first_pass_grows(history: [Step], by: Str, fragments: [Fragment], count: Int) {
  require 0 <= count <= fragments.size
  claim first_pass(history, by, fragments[..count]).is_prefix_of(first_pass(history, by, fragments))

  if count < fragments.size {
    first_pass_grows(history, by, fragments[..fragments.size - 1], count)
  }
}

pub proof fn ancestors_exist(history: [Step], names: [Text], count: Int) {
  require 0 <= count <= names.size, is_allowed(history)
  claim if exists(history, :node(path_from(names))) {
    exists(history, :node(path_from(names[..count])))
  }

  if count < names.size {
    parents_exist(history, path_from(names[..names.size - 1]), names[names.size - 1])
    ancestors_exist(history, names[..names.size - 1], count)
  }
}
