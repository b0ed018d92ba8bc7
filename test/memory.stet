// Runs the built server with little memory, which a scene can't do.
import exec
import io
import net
import settings
import ./collector { Session, start }

// A repeated result comes from this node. It's logged, but a snapshot leaves it out.
const repeating_node: Str = "only-in-the-log"

fn start_small(port: net.Port) -> exec.Child {
  start(port, [exec.EnvVar { name: "STET_MEMORY", value: "32M" }])
}

fn is_repeat_on_disk() -> Bool {
  for name in io.list_names("data") {
    if io.read("data/{name}").contains(repeating_node) { return true }
  }

  false
}

fn report(edit session: Session, lines: [Text]) {
  session.socket.add(lines.join(""))
  for _ in lines {
    if not session.read_line().starts_with("OK ") { panic("a result wasn't acknowledged") }
  }
}

fn main() {
  port = settings.port("PORT") else panic("PORT isn't set")
  server = start_small(port)
  var node = Session(port)
  for rack in 0..60 {
    report(edit node, List.filled_by(1_000, i => "RESULT SN{rack}-{i} disk PASS rack{rack}\n"))
  }

  report(edit node, ["RESULT SN0-0 disk PASS {repeating_node}\n"])
  if not is_repeat_on_disk() { panic("the repeat wasn't logged") }

  if exec.stop(server, :term, 30s) is not :exited(0) { panic("the server didn't stop cleanly") }
  if is_repeat_on_disk() {
    panic("the stop left a log, which another build would refuse")
  }
}
