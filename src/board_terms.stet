// The terms that the board's claims use. With history.stet, they say which loads and replaces are
// accepted, and what tree they leave. None of this runs.
part of board

// The tree that the loaded overlays stand for.

spec fn history_of(base: [Step], overlays: [Loaded]) -> [Step] {
  last = overlays.last() else return base
  earlier = history_of(base, overlays[..overlays.size - 1])
  earlier + steps_of(earlier, last.name, last.contents.value)
}

// This is none if one of the loads would be refused.
spec fn after_loading(base: Tree, overlays: [Loaded]) -> Tree? {
  last = overlays.last() else return base
  earlier = try after_loading(base, overlays[..overlays.size - 1])
  if earlier.with_overlay(last.name, last.contents.value) returns tree { return tree }
  none
}

spec fn has_unique_names(base: Tree, overlays: [Loaded]) -> Bool {
  every at, each in overlays {
    not base.has_layer(each.name) and every earlier in 0..at { overlays[earlier].name != each.name }
  }
}

spec fn has_layers(live: Tree, base: Tree, overlays: [Loaded]) -> Bool {
  every name: Text {
    live.has_layer(name) == (base.has_layer(name) or any each in overlays { each.name == name })
  }
}

spec fn is_tree_of(tree: Tree, base: Tree, overlays: [Loaded]) -> Bool {
  (if after_loading(base, overlays) is some(loaded) { identical(loaded, tree) })
    and identical(tree.history, history_of(base.history, overlays))
    and has_layers(tree, base, overlays)
}

// Which loads and replaces are accepted.

// It has something besides spaces, tabs and line endings, if only a comment.
pub spec fn Loaded.has_text(self) -> Bool {
  any byte in @contents.source.bytes { byte is not ' ' | '\t' | '\r' | '\n' }
}

// An overlay is accepted if it has text, there's room, its name is free, and each of its steps is
// allowed.
pub spec fn Board.accepts(self, added: Loaded) -> Bool {
  added.has_text()
    and @overlays.size < max_overlays
    and @overlays.sum(each => each.contents.source.size) + added.contents.source.size
      <= max_total_size
    and not @base.has_layer(added.name)
    and (every each in @overlays { each.name != added.name })
    and is_allowed(@live.history + steps_of(@live.history, added.name, added.contents.value))
}

// The new text isn't blank, fits within the limit, and loads after the base and the earlier
// overlays.
pub spec fn Board.can_load_at(self, position: Int, changed: Loaded) -> Bool {
  changed.has_text()
    and @overlays.get(position) is some(current)
    and @overlays.sum(each => each.contents.source.size)
        - current.contents.source.size
        + changed.contents.source.size
      <= max_total_size
    and is_allowed(@history_with(position, changed))
}

// The history up to and including the new text for the overlay at this position.
spec fn Board.history_with(self, position: Int, changed: Loaded) -> [Step] {
  history_of(@base.history, @overlays.first_items(position) + [changed])
}

// The names of the later overlays that the new text would break, oldest first.
pub spec fn Board.broken_by(self, position: Int, changed: Loaded) -> [Text] {
  if not 0 <= position < @overlays.size { return [] }
  trial_of(@live.history, @history_with(position, changed), @overlays[position + 1..]).broken
}

spec data Trial { history: List<Step>, broken: List<Text> }

// Tries the overlays in order, each without the broken ones before it.
spec fn trial_of(was: [Step], start: [Step], overlays: [Loaded]) -> Trial {
  last = overlays.last() else return Trial { history: start, broken: [] }
  so_far = trial_of(was, start, overlays[..overlays.size - 1])
  if is_broken(was, so_far.history, last.name, last.contents.value) {
    return Trial { history: so_far.history, broken: so_far.broken + [last.name] }
  }

  steps = steps_of(so_far.history, last.name, last.contents.value)
  Trial { history: so_far.history + steps, broken: so_far.broken }
}
