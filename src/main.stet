// board-tree --listen HOST:PORT
//
// Holds one board's live tree, while clients load and unload overlays. README.md has the protocol.

import cli
import net
import tasks
import server/listener
import server/mailbox
import ./owner { Requests }
import ./talk
import ./tree { Tree }

data Options is cli.Cli {
  listen: net.Address,  // where clients connect
}

// The exit code is 2 for a bad option, and 1 for any other failure.
fn main() {
  Options { listen: address } = cli.read<Options>("board-tree")
  with Requests = mailbox.new() {
    has_listened = listener.serve(
      address.host,
      address.port,
      talk.options,
      port => Console.line("listening on {address.line_with_port(port)}"),
      connection => talk.handle_connection(edit connection),
      talk.send_goodbye,
      background: () => owner.serve(Tree.new()),
    )
    if not has_listened { tasks.quit(1) }
  }
}
