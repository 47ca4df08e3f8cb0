// The one task that holds the live tree. It takes requests from all connections, one at a time.
part owner_terms

import logging
import system { LogField, LogRecord }
import tasks
import server/mailbox
import ./board { Board, Loaded }
import ./dump
import ./protocol { Request }
import ./target { Target }
import ./tree { Missing }

// How many of one overlay's references `why` spells out.
const max_listed_references = 5

pub shared port Requests = mailbox.Mailbox<Request, Text>

pub fn serve(take start: Board) {
  var current = start
  mailbox.serve(Requests, request => handle(edit current, request))
}

// Carries out one request, and returns its reply. The tree isn't saved anywhere, so the request
// runs on a draft, where a panic can't lose it.
pub fn handle(edit current: Board, request: Request) -> Text {
  claim is_truthful(result, request, old current, current)
  claim is_right(result, request, old current)
    or (report_stop called and result == protocol.trouble(stopped))

  (next, reply) = tasks.isolated(() => {
    var draft = copy current
    answered = answer(edit draft, request)
    (draft, answered)
  }) catch report {
    return report_stop(request.summary(), report)
  }

  current = next
  reply
}

const stopped = "the server couldn't do that, and nothing has changed"

// Logs that a request was stopped, and returns the reply for it.
pub fn report_stop(summary: Str, report: tasks.StopReport) -> Text {
  claim result == protocol.trouble(stopped)

  logging.error("a request was stopped", [("request", "{summary}"), ("reason", "{report}")])
  protocol.trouble(stopped)
}

// Logs that a command was refused, and returns the reply for it.
pub fn report_refusal(command: LogLine, name: Str, reason: Str) -> Text {
  claim result == protocol.refused(reason)

  // The first line names every overlay that's involved, and the rest can run to megabytes.
  (headline, _) = reason.cut('\n')
  fields = [LogField.text("overlay", name), LogField.text("reason", headline)]

  // `logging.warn` would cut a long headline short.
  longest = max(name.size, headline.size)
  Log.record(LogRecord("{command} refused", :warn, fields, max_text_bytes: longest))
  protocol.refused(reason)
}

fn answer(edit current: Board, request: Request) -> Text {
  claim is_truthful(result, request, old current, current)
  claim is_right(result, request, old current)

  match request {
    :load(added) => load(edit current, added)
    :replace(changed) => replace_text(edit current, changed)
    :unload(name) => unload(edit current, name)
    :why(name) => explain(current, name)
    :show(name) => show(current, name)
    :list => protocol.ok(current.overlays.map(each => "{each.name}\n").join(""))
    :dump(target) => dump_subtree(current, target)
  }
}

fn load(edit current: Board, added: Loaded) -> Text {
  claim is_truthful(result, :load(added), old current, current)
  claim is_right(result, :load(added), old current)

  current.load(added) catch refusal { return report_refusal("load", added.name, refusal.text()) }
  logging.info("loaded", [("overlay", "{added.name}")])
  protocol.ok("")
}

fn replace_text(edit current: Board, changed: Loaded) -> Text {
  claim is_truthful(result, :replace(changed), old current, current)
  claim is_right(result, :replace(changed), old current)

  current.replace(changed) catch refusal {
    return report_refusal("replace", changed.name, refusal.text())
  }

  logging.info("replaced", [("overlay", "{changed.name}")])
  protocol.ok("")
}

fn unload(edit current: Board, name: Str) -> Text {
  claim is_truthful(result, :unload(name), old current, current)
  claim is_right(result, :unload(name), old current)

  current.unload(name) catch refusal { return report_refusal("unload", name, refusal.text()) }
  logging.info("unloaded", [("overlay", "{name}")])
  protocol.ok("")
}

// Lists the references that would have an unload refused.
fn explain(current: Board, name: Str) -> Text {
  position = current.locate(name) catch refusal { return protocol.trouble(refusal.text()) }

  var lines = ""
  for blocker in current.blockers(position) {
    references = current.live.references(blocker, name)
    for reference in references.first_items(max_listed_references) {
      lines.add("{blocker} references {current.live.describe(reference)}\n")
    }

    unlisted = references.size - max_listed_references
    if unlisted > 0 { lines.add("{blocker} references {unlisted} more\n") }
  }

  protocol.ok(lines)
}

fn show(current: Board, name: Str) -> Text {
  position = current.locate(name) catch refusal { return protocol.trouble(refusal.text()) }
  protocol.ok(current.overlays[position].contents.source)
}

fn dump_subtree(current: Board, target: Target) -> Text {
  node = current.live.find(target) else return protocol.trouble(Missing.node(target).text())
  protocol.ok(dump.subtree(current.live.value, node))
}
