// What the tests of the running server share. They run the real main on a simulated network, disk
// and clock.
import net
import server/scenarios { close, kill, power_loss, send_sigterm, start, write_bytes }
import ./main

// The command line for a collector that requires these tests, such as "memory,disk".
pub fn arguments(tests: Str) -> List<Text> {
  ["--listen", "127.0.0.1:8090", "--data", "data", "--tests", tests]
}

pub fn with_server(scenario: fn()) {
  settings = arguments("memory,disk")
  scenarios.run(main.main, settings: settings.map(word => word[..]), scenario)
}

// Sends text on the named connection, which stays open, and returns what comes back.
pub fn send(connection: Str, text: Str) -> Text {
  write_bytes(connection, text, 10s).bytes().utf8_lossy()
}

pub fn read_to_end(socket: net.Conn) -> List<u8> {
  var received = List<u8>()
  while socket.next() is some(chunk) { received.extend(chunk) }
  received
}

// Sends text on a new connection, finishes sending, and returns all that comes back.
pub fn send_and_finish(text: Str) -> Text {
  socket = net.connect("127.0.0.1", 8090)
  socket.add(text)
  Net.shutdown(socket)
  read_to_end(socket).utf8_lossy()
}

// The name of the connection that `expect_exchange` uses.
pub const exchanger: Str = "exchanger"

// Sends one request, and expects its reply, whose lines are separated by slashes here.
pub fn expect_exchange(request: Str, reply: Str) {
  expect send(exchanger, "{request}\n") == "{reply.replace(" / ", "\n")}\n"
}

// Fails this many servers with the longest serial numbers, and returns the reply to `REWORK`.
pub fn fail_servers(count: Size) -> Text {
  serials = List.filled_by(count, i => i.zero_pad(64))
  _ = send("node", serials.map(serial => "RESULT {serial} disk FAIL a\n").join(""))
  "{serials.join("\n")}\nEND {count}\n"
}

// A clean stop leaves the results in a snapshot, and the other two leave them in the log.
pub type Stop = clean | killed | power_failure

pub fn restart(stop: Stop, tests: Str = "memory,disk") {
  match stop {
    :clean => send_sigterm()
    :killed => kill()
    :power_failure => power_loss()
  }

  start(arguments(tests))
}

// Restarts the collector, and has the next `expect_exchange` connect again.
pub fn restart_between_exchanges(stop: Stop, tests: Str = "memory,disk") {
  close(exchanger)
  restart(stop, tests)
}
