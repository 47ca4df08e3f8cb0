// Why the other overlays still load once an unreferenced one has gone, and what a replace relies
// on.
part of board

proof fn Board.can_spare(self, position: Int) {
  require 0 <= position < @overlays.size
  require every later in @overlays[position + 1..] {
    not references(@live.history, later.name, @overlays[position].name)
  }

  spec gone = @overlays[position].name
  spec remaining = @overlays[..position] + @overlays[position + 1..]
  claim identical(history_of(@base.history, remaining), without(@live.history, gone))
  claim is_allowed(without(@live.history, gone))

  prove every step in @live.history {
    step.by == gone or not references(@live.history, step.by, gone)
  } by {
    if every later in @overlays[position..] { later.name != step.by } {
      only_later_ones_reference(@base.history, @overlays, position, step.by)
    }
  }

  history.rest_is_allowed(@live.history, gone)
  others_are_kept(@base.history, @overlays, position)
}

proof fn history_grows(base: [Step], overlays: [Loaded], count: Int) {
  require 0 <= count <= overlays.size
  claim history_of(base, overlays[..count]).is_prefix_of(history_of(base, overlays))

  if count < overlays.size { history_grows(base, overlays[..overlays.size - 1], count) }
}

// Nothing else has the name of the overlay at this position.
spec fn is_alone(base: [Step], overlays: [Loaded], position: Int) -> Bool {
  0 <= position < overlays.size
    and not has_steps_by(base, overlays[position].name)
    and every at, each in overlays { at == position or each.name != overlays[position].name }
}

proof fn steps_have_owners(base: [Step], overlays: [Loaded], name: Str) {
  require not has_steps_by(base, name), every each in overlays { each.name != name }
  claim not has_steps_by(history_of(base, overlays), name)

  if not overlays.is_empty() { steps_have_owners(base, overlays[..overlays.size - 1], name) }
}

proof fn only_later_ones_reference(base: [Step], overlays: [Loaded], position: Int, user: Str) {
  require is_alone(base, overlays, position)
  require every later in overlays[position..] { later.name != user }
  claim not references(history_of(base, overlays), user, overlays[position].name)

  gone = overlays[position].name
  last = overlays[overlays.size - 1]
  earlier = overlays[..overlays.size - 1]
  before = history_of(base, earlier)
  history.references_stay(before, steps_of(before, last.name, last.contents.value), user, gone)
  if position == earlier.size {
    steps_have_owners(base, earlier, gone)
  } else {
    only_later_ones_reference(base, earlier, position, user)
  }
}

proof fn others_are_kept(base: [Step], overlays: [Loaded], position: Int) {
  require is_alone(base, overlays, position)
  require is_spare(history_of(base, overlays), overlays[position].name)
  claim identical(
    history_of(base, overlays[..position] + overlays[position + 1..]),
    without(history_of(base, overlays), overlays[position].name),
  )

  gone = overlays[position].name
  last = overlays[overlays.size - 1]
  earlier = overlays[..overlays.size - 1]
  before = history_of(base, earlier)
  own = steps_of(before, last.name, last.contents.value)
  if position == earlier.size {
    steps_have_owners(base, earlier, gone)
    prove identical(without(before + own, gone), before)
  } else {
    history.start_is_spare(before, own, gone)
    others_are_kept(base, earlier, position)
    history.steps_are_kept(before, last.name, last.contents.value, gone)
    prove identical(without(before + own, gone), without(before, gone) + own)
  }
}

proof fn Board.first_pass_stays(self, position: Int) {
  require 0 <= position < @overlays.size

  spec loaded = @overlays[position]
  claim history.has_first_pass_of(@live.history, loaded.name, loaded.contents.fragments)

  history_grows(@base.history, @overlays, position + 1)
  before = history_of(@base.history, @overlays[..position])
  history.nodes_stay(before, loaded.name, loaded.contents.fragments, @live.history)
}

proof fn Board.same_text_breaks_none_of(self, position: Int, end: Int) {
  require 0 <= position < end <= @overlays.size

  spec start = history_of(@base.history, @overlays[..position + 1])
  spec trial = trial_of(@live.history, start, @overlays[position + 1..end])
  claim trial.broken.is_empty()
    and identical(trial.history, history_of(@base.history, @overlays[..end]))

  if end > position + 1 {
    last = @overlays[end - 1]
    before = history_of(@base.history, @overlays[..end - 1])
    @same_text_breaks_none_of(position, end - 1)
    history_grows(@base.history, @overlays, end)
    history.unchanged_is_unbroken(@live.history, before, last.name, last.contents.value)
  }
}
