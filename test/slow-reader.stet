// A node that's far behind in reading, and goes on sending, gets every reply and then its error.
// This takes real sockets, whose buffers hold many replies that a reset would discard.
import net
import tasks
import ./collector { Expected, Session, check_verdicts }

const result_count = 30_000

table Error | line: Str                | reply: Str {
  unopened  | "RESULT X disk PASS r 2" | "ERR unopened"
  bad       | "RESULT X disk MAYBE r"  | "ERR bad"
}

fn send_backlog(socket: net.Conn, error: Error) {
  socket.add(List.filled_by(result_count, i => "RESULT S{i} disk PASS r\n").join(""))
  socket.add("{error.line}\n")
  for _ in 0..5 {
    _ = tasks.sleep(1s)
    socket.add("RESULT Y disk PASS r\n")
  }
}

// Reads 20 replies every 20 ms, until the connection ends.
fn read_slowly(socket: net.Conn) -> Text {
  var received = List<u8>()
  while tasks.limit_waits(30s, () => socket.next()) is some(chunk) {
    received.extend(chunk)
    _ = tasks.sleep(1ms * chunk.count(byte => byte == '\n'))
  }

  received.utf8_lossy()
}

fn check(port: net.Port, error: Error) {
  server = collector.start(port, folder: error.name)
  socket = net.connect("127.0.0.1", port)
  (_, received) = tasks.all(() => send_backlog(socket, error), () => read_slowly(socket))
  if received != List.filled_by(result_count, i => "OK {i + 1}\n").join("") + "{error.reply}\n" {
    panic("replies were lost")
  }

  check_verdicts(port, [Expected { serial: "Y", verdict: "PENDING memory disk" }])
  collector.stop_cleanly(server)
}

fn main() {
  port = collector.first_port()
  _ = tasks.map(Error.all, error => check(net.Port(Int(port) + Int(error)), error))
}
