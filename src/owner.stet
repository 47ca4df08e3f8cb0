// The one task that holds the live tree. It takes requests from all connections, one at a time.
import server/mailbox
import ./dump
import ./protocol { Request }
import ./tree { Tree }

pub shared port Requests = mailbox.Mailbox<Request, Text>

pub fn serve(tree: Tree) { mailbox.serve(Requests, request => answer(tree, request)) }

fn answer(tree: Tree, request: Request) -> Text {
  match request {
    :dump(target) => {
      node = tree.find(target) else return protocol.trouble("there is no node {target.text()}")
      protocol.ok(dump.subtree(tree, node))
    }
  }
}
