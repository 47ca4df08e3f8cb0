// The loaded overlays and the live tree that they make.
part board_lemmas

import ./history { Step, has_steps_by, is_allowed, is_spare, references, steps_of, without }
import ./overlay { Overlay }
import ./tree { Conflict, Tree }

// These bound the server's memory, and the time that it takes to build the tree again.
pub const max_overlays = 1000
pub const max_total_size = 4 << 20

pub data Loaded { name: Text, source: Frozen<Text>, contents: Frozen<Overlay> }

// The large parts are frozen, so a Board is cheap to copy.
pub type Board {
  pub readonly base: Frozen<Tree>,
  pub readonly overlays: List<Loaded> = [],  // in the order they were loaded
  pub readonly live: Frozen<Tree>,
}
  // The live tree is always what loading these overlays onto the base, in order, would give.
  claim identical(after_loading(@base.value, @overlays), some(@live.value))
  claim identical(@live.history, history_of(@base.history, @overlays))

  // No two loaded overlays share a name, and each has a layer of its own in the live tree.
  claim has_unique_names(@base.value, @overlays)
  claim has_layers(@live.value, @base.value, @overlays)

  claim @overlays.size <= max_overlays
  claim @overlays.sum(each => each.source.size) <= max_total_size

spec fn history_of(base: [Step], overlays: [Loaded]) -> [Step] {
  last = overlays.last() else return base
  earlier = history_of(base, overlays[..overlays.size - 1])
  earlier + steps_of(earlier, last.name, last.contents.value)
}

spec fn has_unique_names(base: Tree, overlays: [Loaded]) -> Bool {
  every at, each in overlays {
    not base.has_layer(each.name) and every earlier in 0..at { overlays[earlier].name != each.name }
  }
}

spec fn has_layers(live: Tree, base: Tree, overlays: [Loaded]) -> Bool {
  every name: Text {
    live.has_layer(name) == (base.has_layer(name) or any each in overlays { each.name == name })
  }
}

// This is none if one of the loads would be refused.
spec fn after_loading(base: Tree, overlays: [Loaded]) -> Tree? {
  last = overlays.last() else return base
  earlier = try after_loading(base, overlays[..overlays.size - 1])
  if earlier.with_overlay(last.name, last.contents.value) returns tree { return tree }
  none
}

pub type LoadRefusal = too_many | too_large | conflict(Conflict)

pub LoadRefusal is Shown {
  fn text(self) -> Text {
    match self {
      :too_many => "at most {max_overlays} overlays may be loaded"
      :too_large => "the loaded overlays may have at most {max_total_size} bytes in all"
      :conflict(conflict) => conflict.text()
    }
  }
}

pub type UnloadRefusal = not_loaded | referenced(by_overlays: List<Text>)

pub UnloadRefusal is Shown {
  fn text(self) -> Text {
    match self {
      :not_loaded => "no overlay of that name is loaded"
      :referenced(overlays) => "it's referenced by {overlays.join(", ")}"
    }
  }
}

pub data Broken { name: Text, reason: Conflict }
pub type ReplaceRefusal = not_loaded | would_not_load(LoadRefusal) | would_break(List<Broken>)

pub ReplaceRefusal is Shown {
  fn text(self) -> Text {
    match self {
      :not_loaded => UnloadRefusal.not_loaded.text()
      :would_not_load(refusal) => refusal.text()
      :would_break(broken) => {
        reasons = broken.map(each => "\n{each.name}: {each.reason.text()}").join("")
        "it would break {broken.map(each => copy each.name).join(", ")}{reasons}"
      }
    }
  }
}

pub fn Board.new(take tree: Tree) -> Board {
  claim identical(result.base.value, tree) and result.overlays.is_empty()

  base = Frozen.of(tree)
  Board { base, live: base }
}

// An overlay is accepted if there's room, its name is free, and each of its steps is allowed.
pub spec fn Board.accepts(self, added: Loaded) -> Bool {
  @overlays.size < max_overlays
    and @overlays.sum(each => each.source.size) + added.source.size <= max_total_size
    and not @base.has_layer(added.name)
    and (every each in @overlays { each.name != added.name })
    and is_allowed(@live.history + steps_of(@live.history, added.name, added.contents.value))
}

pub fn Board.load(edit self, take added: Loaded) fails LoadRefusal {
  claim never panics except ["deep recursion"]
  claim if fails { identical(self, old self) }
  claim if succeeds {
    identical(@overlays, old @overlays + [added]) and identical(@base, old @base)
  }

  claim succeeds == (old self).accepts(added)

  if @overlays.size >= max_overlays { fail LoadRefusal.too_many }
  if @overlays.sum(each => each.source.size) + added.source.size > max_total_size {
    fail LoadRefusal.too_large
  }

  draft = copy @live.value  // A conflict can turn up halfway through.
  grown = draft.with_overlay(added.name, added.contents.value) catch e {
    fail LoadRefusal.conflict(e)
  }

  @live = Frozen.of(grown)
  @overlays.push(added)
}

// The tree is built again from the base, so there's no undoing to get wrong.
pub fn Board.unload(edit self, name: Str) fails UnloadRefusal {
  claim never panics except ["deep recursion"]
  claim if fails { identical(self, old self) }
  claim identical(@base, old @base)
  claim match (old self).position_of(name) {
    none => fails :not_loaded
    some(at) => if (old self).blockers(at).is_empty() {
      succeeds and identical(@overlays, (old @overlays)[..at] + (old @overlays)[at + 1..])
    } else {
      fails :referenced(names) and names == (old self).blockers(at)
    }
  }

  // The other overlays keep every step, so none of them lands on another node.
  claim if succeeds { identical(@live.history, without(old @live.history, name)) }

  position = @position_of(name) else fail UnloadRefusal.not_loaded
  blockers = @blockers(position)
  if not blockers.is_empty() { fail UnloadRefusal.referenced(blockers) }

  remaining = @overlays[..position] + @overlays[position + 1..]
  proof @can_spare(position)
  rebuilt = replay(@base.value, remaining) catch _ { panic("replay is proved not to fail") }

  self = Board { base: @base, overlays: remaining, live: Frozen.of(rebuilt) }
}

// Swaps in new text for the loaded overlay of the same name. As for an unload, the tree is built
// again from the base.
pub fn Board.replace(edit self, take changed: Loaded) fails ReplaceRefusal {
  position = @position_of(changed.name) else fail ReplaceRefusal.not_loaded
  overlays = @overlays[..position] + [changed] + @overlays[position + 1..]
  if overlays.sum(each => each.source.size) > max_total_size {
    fail ReplaceRefusal.would_not_load(:too_large)
  }

  earlier = replay(@base.value, overlays[..position]) catch _ {
    panic("replay is proved not to fail")
  }

  var draft = earlier.with_overlay(changed.name, changed.contents.value) catch e {
    fail ReplaceRefusal.would_not_load(:conflict(e))
  }

  var broken = List<Broken>()
  for later in overlays[position + 1..] {
    draft.reapply(later.name, later.contents.value, @live.value) catch reason {
      broken.push(Broken { name: later.name, reason })
    }
  }

  if not broken.is_empty() { fail ReplaceRefusal.would_break(broken) }
  self = Board { base: @base, overlays, live: Frozen.of(draft) }
}

pub fn Board.position_of(self, name: Str) -> Size? {
  claim match result {
    some(at) => at < @overlays.size and @overlays[at].name == name
    none => every each in @overlays { each.name != name }
  }

  @overlays.find_where(each => each.name == name)
}

// Returns the names of the later overlays that reference the one at this position, oldest first.
pub fn Board.blockers(self, position: Size) -> List<Text> {
  require position < @overlays.size
  claim result
    == @overlays[position + 1..]
      .filter(later => references(@live.history, later.name, @overlays[position].name))
      .map(later => later.name)

  var names = List<Text>()
  for later in @overlays[position + 1..] {
    if not @live.references(later.name, @overlays[position].name).is_empty() {
      names.push(later.name)
    }
  }

  names
}

fn replay(base: Tree, overlays: [Loaded]) -> Tree fails Conflict {
  proved require has_unique_names(base, overlays) and is_allowed(history_of(base.history, overlays))
  claim never fails
  claim if succeeds { identical(after_loading(base, overlays), some(result)) }
  claim if succeeds { has_layers(result, base, overlays) }
  claim if succeeds {
    identical(result.history, history_of(base.history, overlays))
  }

  var tree = copy base
  for at, each in overlays {
    invariant identical(after_loading(base, overlays[..at]), some(tree))
    invariant has_layers(tree, base, overlays[..at])
    invariant identical(tree.history, history_of(base.history, overlays[..at]))

    proof history_grows(base.history, overlays, at + 1)
    tree = tree.with_overlay(each.name, each.contents.value)
  }

  tree
}
