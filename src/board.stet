// The loaded overlays and the live tree that they make.
part board_lemmas, board_terms

import ./history {
  Step, has_steps_by, is_allowed, is_broken, is_spare, references, steps_of, without,
}
import ./overlay { Overlay }
import ./tree { Conflict, Tree }

// These bound the server's memory, and the time that it takes to build the tree again.
pub const max_overlays = 1000
pub const max_total_size = 4 << 20

pub data Loaded { name: Text, contents: Frozen<Overlay> }

// The large parts are frozen, so a Board is cheap to copy.
pub type Board {
  pub readonly base: Frozen<Tree>,
  pub readonly overlays: List<Loaded> = [],  // in the order they were loaded
  pub readonly live: Frozen<Tree>,
}
  // The live tree is always what loading these overlays onto the base, in order, would give. Those
  // loads are never refused, since their names differ and the live tree's history is allowed.
  claim if after_loading(@base.value, @overlays) is some(tree) { identical(tree, @live.value) }
  claim identical(@live.history, history_of(@base.history, @overlays))

  // No two loaded overlays share a name, and each has a layer of its own in the live tree.
  claim has_unique_names(@base.value, @overlays)
  claim has_layers(@live.value, @base.value, @overlays)

  // A blank text is what a mistyped file name sends, so it never stands for an overlay.
  claim every each in @overlays { each.has_text() }

  claim @overlays.size <= max_overlays
  claim @overlays.sum(each => each.contents.source.size) <= max_total_size

// Why the board won't do what it's asked.
pub type Refusal =
  | no_text
  | not_loaded
  | too_many
  | too_large
  | conflict(Conflict)
  | referenced(by_overlays: List<Text>)
  | would_break(List<Broken>)

pub data Broken { name: Text, reason: Conflict }

pub Refusal is Shown {
  fn text(self) -> Text {
    match self {
      :no_text => "the overlay has no text"
      :not_loaded => "no overlay of that name is loaded"
      :too_many => "at most {max_overlays} overlays may be loaded"
      :too_large => "the loaded overlays may have at most {max_total_size} bytes in all"
      :conflict(conflict) => conflict.text()
      :referenced(overlays) => "it's referenced by {overlays.join(", ")}"
      :would_break(broken) => {
        reasons = broken.map(each => "{each.name}: {each.reason.text()}").join("\n")
        "it would break {broken.map(each => copy each.name).join(", ")}\n{reasons}"
      }
    }
  }
}

pub fn Board.new(take tree: Tree) -> Board {
  claim identical(result.base.value, tree) and result.overlays.is_empty()

  base = Frozen.of(tree)
  Board { base, live: base }
}

pub fn Board.load(edit self, take added: Loaded) fails Refusal {
  claim never panics except ["deep recursion"]
  claim if fails { identical(self, old self) }
  claim if succeeds {
    identical(@overlays, old @overlays + [added]) and identical(@base, old @base)
  }

  claim succeeds == (old self).accepts(added)
  claim (fails :no_text) == not added.has_text()
  claim if fails { fails :no_text | :too_many | :too_large | :conflict(_) }

  if added.contents.is_blank() { fail Refusal.no_text }
  if @overlays.size >= max_overlays { fail Refusal.too_many }
  @check_room(added.contents.source.size)

  draft = copy @live.value  // A conflict can turn up halfway through.
  grown = draft.with_overlay(added.name, added.contents.value) catch e { fail Refusal.conflict(e) }

  @live = Frozen.of(grown)
  @overlays.push(added)
}

// The tree is built again from the base, so there's no undoing to get wrong.
pub fn Board.unload(edit self, name: Str) fails Refusal {
  claim never panics except ["deep recursion"]
  claim if fails { identical(self, old self) }
  claim identical(@base, old @base)
  claim match (old self).position_of(name) {
    none => fails :not_loaded
    some(at) => if (old self).blockers(at).is_empty() {
      succeeds and identical(@overlays, (old @overlays)[..at] + (old @overlays)[at + 1..])
    } else {
      fails :referenced(names) and names == (old self).blockers(at)
    }
  }

  // The other overlays keep every step, so none of them lands on another node.
  claim if succeeds { identical(@live.history, without(old @live.history, name)) }

  position = @locate(name)
  blockers = @blockers(position)
  if not blockers.is_empty() { fail Refusal.referenced(blockers) }

  remaining = @overlays[..position] + @overlays[position + 1..]
  proof @can_spare(position)
  rebuilt = replay(@base.value, remaining)

  self = Board { base: @base, overlays: remaining, live: Frozen.of(rebuilt) }
}

// Swaps in new text for the loaded overlay of the same name. As for an unload, the tree is built
// again from the base.
pub fn Board.replace(edit self, take changed: Loaded) fails Refusal {
  claim never panics except ["deep recursion"]
  claim if fails { identical(self, old self) }
  claim identical(@base, old @base)
  claim (fails :no_text) == not changed.has_text()
  claim match (old self).position_of(changed.name) {
    none => fails :no_text | :not_loaded
    some(at) => if not (old self).can_load_at(at, changed) {
      fails :no_text | :too_large | :conflict(_)
    } else if (old self).broken_by(at, changed).is_empty() {
      succeeds
        and identical(@overlays, (old @overlays)[..at] + [changed] + (old @overlays)[at + 1..])
    } else {
      fails :would_break(broken)
        and broken.map(each => each.name) == (old self).broken_by(at, changed)
    }
  }

  if changed.contents.is_blank() { fail Refusal.no_text }
  position = @locate(changed.name)
  @check_room(changed.contents.source.size - @overlays[position].contents.source.size)

  var draft = @tree_with(position, changed)
  broken = @reapply_later(edit draft, position, proof_only(changed))
  if not broken.is_empty() { fail Refusal.would_break(broken) }

  overlays = @overlays[..position] + [changed] + @overlays[position + 1..]
  self = Board { base: @base, overlays, live: Frozen.of(draft) }
}

// However the board came about, I can always send an overlay's own text back.
pub proof fn Board.takes_same_text(self, position: Int) {
  require 0 <= position < @overlays.size
  claim @can_load_at(position, @overlays[position])
  claim @broken_by(position, @overlays[position]).is_empty()

  history_grows(@base.history, @overlays, position + 1)
  @same_text_breaks_none_of(position, @overlays.size)
}

// Builds the tree up to and including the new text for the overlay at this position.
fn Board.tree_with(self, position: Size, changed: Loaded) -> Tree fails Refusal {
  proved require position < @overlays.size and changed.name == @overlays[position].name
  claim if is_allowed(@history_with(position, changed)) {
    succeeds and is_tree_of(result, @base.value, @overlays[..position] + [changed])
  } else {
    fails :conflict(_)
  }

  proof history_grows(@base.history, @overlays, position)
  earlier = replay(@base.value, @overlays[..position])
  earlier.with_overlay(changed.name, changed.contents.value) catch e { fail Refusal.conflict(e) }
}

// Applies each overlay after this position to the draft, and returns the broken ones, which it
// leaves out.
fn Board.reapply_later(
  self,
  edit draft: Tree,
  position: Size,
  changed: ProofOnly<Loaded>,
) -> List<Broken> {
  spec overlays = @overlays[..position] + [changed] + @overlays[position + 1..]
  proved require position < @overlays.size and changed.name == @overlays[position].name
  proved require is_tree_of(draft, @base.value, @overlays[..position] + [changed])
  claim result.map(each => each.name) == @broken_by(position, changed)
  claim if result.is_empty() { is_tree_of(draft, @base.value, overlays) }

  var broken = List<Broken>()
  spec start = draft.history
  for at, later in @overlays[position + 1..] {
    invariant identical(
      draft.history,
      trial_of(@live.history, start, @overlays[position + 1..][..at]).history,
    )
    invariant broken.map(each => each.name)
      == trial_of(@live.history, start, @overlays[position + 1..][..at]).broken
    invariant every each in @overlays[position + 1 + at..] { not draft.has_layer(each.name) }
    invariant if broken.is_empty() {
      is_tree_of(draft, @base.value, overlays[..position + 1 + at])
    }

    proof @first_pass_stays(position + 1 + at)
    draft.reapply(later.name, later.contents.value, @live.value) catch reason {
      broken.push(Broken { name: later.name, reason })
    }
  }

  broken
}

// Checks that the loaded texts may grow by this many bytes.
fn Board.check_room(self, growth: Int) fails Refusal {
  room = max_total_size - @overlays.sum(each => each.contents.source.size)
  if growth > room { fail Refusal.too_large }
}

// Returns the position of the overlay that a command names.
pub fn Board.locate(self, name: Str) -> Size fails Refusal {
  @position_of(name) else fail Refusal.not_loaded
}

pub fn Board.position_of(self, name: Str) -> Size? {
  claim match result {
    some(at) => at < @overlays.size and @overlays[at].name == name
    none => every each in @overlays { each.name != name }
  }

  @overlays.find_where(each => each.name == name)
}

// Returns the names of the later overlays that reference the one at this position, oldest first.
pub fn Board.blockers(self, position: Size) -> List<Text> {
  require position < @overlays.size
  claim result
    == @overlays[position + 1..]
      .filter(later => references(@live.history, later.name, @overlays[position].name))
      .map(later => later.name)

  var names = List<Text>()
  for later in @overlays[position + 1..] {
    if not @live.references(later.name, @overlays[position].name).is_empty() {
      names.push(later.name)
    }
  }

  names
}

// Builds the tree again, from overlays that are known to load.
fn replay(base: Tree, overlays: [Loaded]) -> Tree {
  proved require has_unique_names(base, overlays) and is_allowed(history_of(base.history, overlays))
  claim never panics except ["deep recursion"]
  claim identical(after_loading(base, overlays), some(result))
  claim has_layers(result, base, overlays)
  claim identical(result.history, history_of(base.history, overlays))

  var tree = copy base
  for at, each in overlays {
    invariant identical(after_loading(base, overlays[..at]), some(tree))
    invariant has_layers(tree, base, overlays[..at])
    invariant identical(tree.history, history_of(base.history, overlays[..at]))

    proof history_grows(base.history, overlays, at + 1)
    tree = tree.with_overlay(each.name, each.contents.value) catch _ { never }
  }

  tree
}
