// A node that's far behind in reading, and goes on sending, gets every reply and then its error.
// This takes real sockets, whose buffers hold many replies that a reset would discard.
import exec
import net
import settings
import tasks
import ./collector { Expected, Session, check_verdicts, start }

const result_count = 30_000

table Refusal | line: Str                | error: Str {
  unopened    | "RESULT X disk PASS r 2" | "ERR unopened"
  bad         | "RESULT X disk MAYBE r"  | "ERR bad"
}

fn send_backlog(socket: net.Conn, refusal: Refusal) {
  socket.add(List.filled_by(result_count, i => "RESULT S{i} disk PASS r\n").join(""))
  socket.add("{refusal.line}\n")
  for _ in 0..5 {
    _ = tasks.sleep(1s)
    socket.add("RESULT Y disk PASS r\n")
  }
}

// Reads 20 replies every 20 ms, until the connection ends.
fn read_slowly(socket: net.Conn) -> Text {
  var received = List<u8>()
  while tasks.limit_waits(30s, () => socket.next()) is some(chunk) {
    received.extend(chunk)
    _ = tasks.sleep(1ms * chunk.count(byte => byte == '\n'))
  }

  received.utf8_lossy()
}

fn check(port: net.Port, refusal: Refusal) {
  server = start(port, folder: refusal.name)
  socket = net.connect("127.0.0.1", port)
  (_, received) = tasks.all(() => send_backlog(socket, refusal), () => read_slowly(socket))
  if received != List.filled_by(result_count, i => "OK {i + 1}\n").join("") + "{refusal.error}\n" {
    panic("replies were lost")
  }

  check_verdicts(port, [Expected { serial: "Y", verdict: "PENDING memory disk" }])
  if exec.stop(server, :term, 30s) is not :exited(0) { panic("the server didn't stop cleanly") }
}

fn main() {
  port = settings.port("PORT") else panic("PORT isn't set")
  _ = tasks.map(Refusal.all, refusal => check(net.Port(Int(port) + Int(refusal)), refusal))
}
