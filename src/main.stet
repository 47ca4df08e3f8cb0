// board-tree --listen HOST:PORT [--base FILE]
//
// Holds one board's live tree, while clients load, replace and unload overlays. README.md has the
// protocol.

import cli
import net
import tasks
import server/config
import server/listener
import server/mailbox
import ./board { Board }
import ./intake
import ./owner { Requests }
import ./talk
import ./tree { Tree }

data Options is cli.Cli {
  listen: net.Address,  // where clients connect
  base: cli.File?,      // the tree to start from, which is otherwise an empty root
}

// No overlay can have this name.
const base_layer = "(base)"

// The exit code is 2 for a bad option or base tree, and 1 for any other failure.
fn main() {
  Options { listen: address, base } = cli.read<Options>("board-tree")
  base_tree = if base is some(file) { read_base(file) } else { Tree.new() }
  with Requests = mailbox.new() {
    has_listened = listener.serve(
      address.host,
      address.port,
      talk.options,
      port => Console.line("listening on {address.line_with_port(port)}"),
      connection => talk.handle_connection(edit connection),
      talk.send_goodbye,
      background: () => owner.serve(Board.new(base_tree)),
    )
    if not has_listened { tasks.quit(1) }
  }
}

fn read_base(file: cli.File) -> Tree {
  Tree.new().with_overlay(base_layer, intake.read_file(file.path())) catch e {
    fail config.exit_error(2, "can't use {file} as the base tree: {e}")
  }
}
