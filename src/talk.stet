// Handles one connection: it reads each request, passes it to the owner, and sends the reply.
import net
import tasks
import server/listener
import server/mailbox
import ./board
import ./intake
import ./owner { Requests }
import ./protocol { Request, TextCommand }
import ./target { parse_word }

const max_command_size = 8192

// How much a shell may send ahead of a reply that it hasn't read. It's several full boards' worth.
const max_sent_ahead = 4 * board.max_total_size

// An engineer's shell can sit unused for a long time.
pub const options: listener.Options = listener.Options {
  idle_timeout: 1h,
  read_timeout: 5m,
  shutdown_timeout: 4s,
  files_per_connection: 0,
  limits: tasks.Limits { cpu: :per_slice(10s), memory: 256 << 20 },
}

const usage = "not a command; use load NAME, replace NAME, unload NAME, why NAME, show NAME, list, "
  + "dump [PATH or &LABEL] or quit"

pub fn handle_connection(edit connection: listener.Connection) {
  loop {
    connection.mark_idle()  // A shutdown doesn't wait for a connection that is between requests.
    line = connection.read_line(max_command_size).utf8_lossy()
    reply = match line.words().list() {
      [] => continue
      ["load", name] => submit_text(edit connection, :load, name)
      ["replace", name] => submit_text(edit connection, :replace, name)
      ["unload", name] => ask_owner(:unload(name))
      ["why", name] => ask_owner(:why(name))
      ["show", name] => ask_owner(:show(name))
      ["list"] => ask_owner(:list)
      ["dump"] => ask_owner(:dump(:path([])))
      ["dump", word] => match parse_word(word) {
        some(target) => ask_owner(:dump(target))
        none => protocol.trouble("expected a /path or a &label")
      }
      ["quit"] => return send_reply(edit connection, protocol.ok(""))
      // What follows could be an overlay's text, or another protocol, so it mustn't run as
      // commands.
      else => return send_reply(edit connection, protocol.trouble(usage))
    }

    send_reply(edit connection, reply)
  }
}

// A plain `send` would hold the reply back while later commands wait for the owner, and would get
// stuck on a shell that's still writing.
fn send_reply(edit connection: listener.Connection, reply: Str) {
  connection.send_while_reading(reply, max_sent_ahead)
}

// The overlay is read and parsed here, so that a slow client doesn't hold up the owner.
fn submit_text(edit connection: listener.Connection, command: TextCommand, name: Str) -> Text {
  sent = intake.receive(edit connection, command, name) catch e {
    return match e {
      intake.Rejection(rejection) => owner.report_refusal("{command}", name, rejection.text())
      tasks.StopReport(report) => owner.report_stop("{command.name} {name}", report)
      listener.EndReason(reason) => fail reason
    }
  }

  ask_owner(match command {
    :load => :load(sent)
    :replace => :replace(sent)
  })
}

fn ask_owner(take request: Request) -> Text {
  // This only fails when the server is stopping, and the request may or may not have been applied.
  mailbox.call(Requests, request) catch _ { fail listener.EndReason.aborted }
}

// The listener calls this whenever a connection ends, unless handle_connection returned normally.
pub fn send_goodbye(socket: net.Conn, reason: listener.EndReason) {
  message = match reason {
    :full => "the server is full"
    :too_long => "the line is too long"
    :draining | :idle | :stopped(_) | :closed | :aborted => return
  }

  _ = Net.write(socket, protocol.trouble(message))
}
