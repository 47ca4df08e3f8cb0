// The loaded overlays and the live tree that they make.
import ./overlay { Overlay }
import ./tree { Conflict, Tree }

pub data Loaded { name: Text, contents: Frozen<Overlay> }

// The large parts are frozen, so a Board is cheap to copy.
pub type Board {
  pub readonly overlays: List<Loaded> = [],  // in the order they were loaded
  pub readonly live: Frozen<Tree>,
}

pub type LoadRefusal = already_loaded | conflict(Conflict)

pub LoadRefusal is Shown {
  fn text(self) -> Text {
    match self {
      :already_loaded => "an overlay of that name is already loaded"
      :conflict(conflict) => conflict.text()
    }
  }
}

pub fn Board.new(take base: Tree) -> Board { Board { live: Frozen.of(base) } }

pub fn Board.load(edit self, take added: Loaded) fails LoadRefusal {
  if @overlays.any(each => each.name == added.name) { fail LoadRefusal.already_loaded }

  grown = @live.value.with_overlay(added.contents.value) catch e { fail LoadRefusal.conflict(e) }
  @live = Frozen.of(grown)
  @overlays.push(added)
}
