// The terms that the owner's claims use, which say what a reply promises. None of this runs.
part of owner

// A load, a replace or an unload that's answered with `ok` has been made, on the same base. Nothing
// else changes the board.
spec fn is_truthful(reply: Str, request: Request, earlier: Board, now: Board) -> Bool {
  identical(now.base, earlier.base) and match request {
    :load(added) if reply.starts_with("ok") => identical(now.overlays, earlier.overlays + [added])
    :replace(changed) if reply.starts_with("ok") => any at, each in earlier.overlays {
      each.name == changed.name
        and identical(now.overlays, earlier.overlays[..at] + [changed] + earlier.overlays[at + 1..])
    }
    :unload(name) if reply.starts_with("ok") => any at, each in earlier.overlays {
      each.name == name and identical(now.overlays, earlier.overlays.without(at))
    }
    else => identical(now, earlier)
  }
}

// The reply to a load, a replace or an unload is the one that the board's rules call for.
spec fn is_right(reply: Str, request: Request, earlier: Board) -> Bool {
  match request {
    :load(sent) | :replace(sent) if not sent.has_text() => {
      reply == "refused: the overlay has no text\n.\n"
    }
    :load(added) => reply.starts_with(if earlier.accepts(added) { "ok" } else { "refused" })
    :replace(changed) => match earlier.position_of(changed.name) {
      some(at) if earlier.can_load_at(at, changed) => {
        broken = earlier.broken_by(at, changed)
        if broken.is_empty() {
          reply.starts_with("ok")
        } else {
          reply.starts_with("refused: it would break {broken.join(", ")}\n")
        }
      }
      else => reply.starts_with("refused")
    }
    :unload(name) => match earlier.position_of(name) {
      none => reply.starts_with("refused")
      some(at) => if earlier.blockers(at).is_empty() {
        reply.starts_with("ok")
      } else {
        reply == "refused: it's referenced by {earlier.blockers(at).join(", ")}\n.\n"
      }
    }
    :why(_) | :show(_) | :list | :dump(_) => true
  }
}
