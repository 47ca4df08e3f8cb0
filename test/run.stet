// A short check of the built server, on real sockets.
import exec
import net
import settings
import unix

fn main() {
  program = Env.get("PROGRAM") else panic("PROGRAM isn't set")
  port = settings.port("PORT") else panic("PORT isn't set")
  command = exec.any_program(program, ["--listen", "127.0.0.1:{port}"])
  :started(server) = exec.start(command, exec.Start { output: :pipe, error: :inherit })
    else panic("the server didn't start")
  if Exec.stream(server, :output)?.next() is none { panic("the server didn't start") }

  // A hundred shells compete for ten labels.
  var clients = List<net.Conn>(), loaded = 0
  for _ in 0..100 { clients.push(net.connect("127.0.0.1", port)) }
  for at, client in clients {
    client.add("load o{at}\n/ \{ led{at % 10}: led@{at} \{ }; };\n.\n".bytes)
  }

  for client in clients {
    reply = client.next() else panic("no reply")
    if reply == "ok\n.\n" {
      loaded += 1
    } else if not reply.starts_with("refused: the label led") {
      panic("an unexpected reply")
    }
  }

  if loaded != 10 { panic("each label should go to just one shell") }

  // On Windows, :term is a kill.
  stopped = exec.stop(server, :term, 10s)
  if stopped is not :exited(0) and Process.system() is not :windows {
    panic("the server didn't stop cleanly")
  }
}
