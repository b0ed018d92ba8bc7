// Runs the built server on real sockets and a real disk. 500 nodes stream the results of 100,000
// servers with the longest names allowed, the server is killed, and a technician reads them back.
import net
import tasks
import ./collector { Expected, Session, check_verdicts }

const node_count = 500
const servers_per_node = 200

// Every tenth server fails its disk test, and then passes it too late.
fn run_node(port: net.Port, node: Int) -> List<Expected> {
  var session = Session(port), expected = List<Expected>()
  name = node.zero_pad(64)
  serials = List.filled_by(servers_per_node, i => (node * servers_per_node + i).zero_pad(64))

  var results = ""
  for index, serial in serials {
    results.add("RESULT {serial} memory PASS {name}\n")
    results.add("RESULT {serial} disk {if index % 10 == 0 { "FAIL" } else { "PASS" }} {name}\n")
    results.add("RESULT {serial} disk PASS {name}\n")
  }

  session.socket.add(results)
  for index, serial in serials {
    numbers = List.filled_by(3, _ => read_acknowledgment(edit session))
    word = if index % 10 == 0 { "FAILED" } else { "PASSED" }
    expected.push(Expected { serial, verdict: "{word} {numbers[1]} disk {name}" })
  }

  expected
}

fn read_acknowledgment(edit session: Session) -> Int {
  line = session.read_line()
  line.strip_prefix("OK ")?.to_int() else panic("a result wasn't acknowledged")
}

fn read_rework_list(edit session: Session) -> List<Text> {
  var serials = List<Text>()
  session.socket.add("REWORK\n")
  loop {
    match session.read_line().words().list() {
      [serial] => serials.push(serial)
      ["MORE", skip] => session.socket.add("REWORK {skip}\n")
      ["END", _] => return serials
      else => panic("a page of the rework list is malformed")
    }
  }
}

fn main() {
  port = collector.first_port()
  first_run = collector.start(port)
  servers = tasks.map_index(node_count, node => run_node(port, node)).flat_map(rack => rack)
  collector.kill(first_run)

  second_run = collector.start(port)
  check_verdicts(port, servers)

  var technician = Session(port)
  failed =
    servers.filter(server => server.verdict.starts_with("FAILED")).map(server => server.serial)
  if read_rework_list(edit technician).sorted() != failed { panic("the rework list is wrong") }

  collector.stop_cleanly(second_run)
}
