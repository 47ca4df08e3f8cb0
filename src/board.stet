// The loaded overlays and the live tree that they make.
import ./overlay { Overlay }
import ./tree { Conflict, Tree }

pub data Loaded { name: Text, contents: Frozen<Overlay> }

// The large parts are frozen, so a Board is cheap to copy.
pub type Board {
  pub readonly overlays: List<Loaded> = [],  // in the order they were loaded
  pub readonly live: Frozen<Tree>,
}

pub fn Board.new(take base: Tree) -> Board { Board { live: Frozen.of(base) } }

pub fn Board.load(edit self, take added: Loaded) fails Conflict {
  draft = copy @live.value  // A conflict can turn up halfway through.
  @live = Frozen.of(draft.with_overlay(added.name, added.contents.value))
  @overlays.push(added)
}
