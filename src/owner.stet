// The one task that holds the live tree. It takes requests from all connections, one at a time.
import logging
import tasks
import server/mailbox
import ./board { Board, Loaded }
import ./dump
import ./overlay { Target }
import ./protocol { Request }

pub shared port Requests = mailbox.Mailbox<Request, Text>

pub fn serve(take start: Board) {
  var current = start
  mailbox.serve(Requests, request => {
    // The tree isn't saved anywhere, so each request runs on a draft, where a panic can't lose it.
    (next, reply) = tasks.isolated(() => {
      var draft = copy current
      answered = answer(edit draft, request)
      (draft, answered)
    }) catch report {
      logging.error("a request was stopped", [("reason", "{report}")])
      return protocol.trouble("the server couldn't do that, and nothing has changed")
    }

    current = next
    reply
  })
}

fn answer(edit current: Board, request: Request) -> Text {
  match request {
    :load(added) => load(edit current, added)
    :list => protocol.ok(current.overlays.map(each => "{each.name}\n").join(""))
    :dump(target) => dump_subtree(current, target)
  }
}

fn load(edit current: Board, added: Loaded) -> Text {
  current.load(added) catch refusal { return refuse_load(added.name, refusal.text()) }
  logging.info("loaded", [("overlay", "{added.name}")])
  protocol.ok("")
}

// Logs the refusal, and returns the reply for it.
pub fn refuse_load(name: Str, reason: Str) -> Text {
  logging.warn("load refused", [("overlay", "{name}"), ("reason", "{reason}")])
  protocol.refused(reason)
}

fn dump_subtree(current: Board, target: Target) -> Text {
  node = current.live.find(target) else return protocol.trouble("there is no node {target.text()}")
  protocol.ok(dump.subtree(current.live.value, node))
}
