// The one task that holds the live tree. It takes requests from all connections, one at a time.
import server/mailbox
import ./protocol { Request }
import ./tree { Tree }

pub shared port Requests = mailbox.Mailbox<Request, Text>

pub fn serve(tree: Tree) { mailbox.serve(Requests, request => answer(tree, request)) }

fn answer(tree: Tree, request: Request) -> Text {
  match request {
    :dump => protocol.ok("{tree.node(tree.root).name} \{\n};\n")
  }
}
