// The loaded overlays and the live tree that they make.
import ./overlay { Overlay }
import ./tree { Conflict, Tree }

pub data Loaded { name: Text, contents: Frozen<Overlay> }

// The large parts are frozen, so a Board is cheap to copy.
pub type Board {
  base: Frozen<Tree>,
  pub readonly overlays: List<Loaded> = [],  // in the order they were loaded
  pub readonly live: Frozen<Tree>,
}

pub type UnloadRefusal = not_loaded | referenced(by_overlays: List<Text>)

pub UnloadRefusal is Shown {
  fn text(self) -> Text {
    match self {
      :not_loaded => "no overlay of that name is loaded"
      :referenced(overlays) => "it's referenced by {overlays.join(", ")}"
    }
  }
}

pub fn Board.new(take tree: Tree) -> Board {
  base = Frozen.of(tree)
  Board { base, live: base }
}

pub fn Board.load(edit self, take added: Loaded) fails Conflict {
  draft = copy @live.value  // A conflict can turn up halfway through.
  @live = Frozen.of(draft.with_overlay(added.name, added.contents.value))
  @overlays.push(added)
}

// The tree is built again from the base, so there's no undoing to get wrong.
pub fn Board.unload(edit self, name: Str) fails UnloadRefusal {
  position = @position_of(name) else fail UnloadRefusal.not_loaded
  blockers = @blockers(position)
  if not blockers.is_empty() { fail UnloadRefusal.referenced(blockers) }

  remaining = @overlays[..position] + @overlays[position + 1..]
  rebuilt = replay(@base.value, remaining) catch _ {
    panic("the other overlays don't depend on one that they don't reference")
  }

  self = Board { base: @base, overlays: remaining, live: Frozen.of(rebuilt) }
}

pub fn Board.position_of(self, name: Str) -> Size? {
  @overlays.find_where(each => each.name == name)
}

// Returns the names of the later overlays that reference the one at this position, oldest first.
pub fn Board.blockers(self, position: Size) -> List<Text> {
  require position < @overlays.size

  var names = List<Text>()
  for later in @overlays[position + 1..] {
    if not @live.references(later.name, @overlays[position].name).is_empty() {
      names.push(later.name)
    }
  }

  names
}

fn replay(base: Tree, overlays: [Loaded]) -> Tree fails Conflict {
  var tree = copy base
  for each in overlays { tree = tree.with_overlay(each.name, each.contents.value) }
  tree
}
