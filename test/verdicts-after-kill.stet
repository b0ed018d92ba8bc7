// Runs the built server on real sockets and a real disk. 500 nodes stream the results of 100,000
// servers with the longest names allowed, the server is killed, and a technician reads them back.
import net
import tasks
import ./collector { Expected, Session, check_verdicts }
import ./racks { Rack }

const node_count = 500
const servers_per_node = 200

// Every tenth server fails its disk test, and then passes it too late.
fn run_node(port: net.Port, node: Int) -> List<Expected> {
  rack = Rack {
    serials: List.filled_by(servers_per_node, i => (node * servers_per_node + i).zero_pad(64)),
    node: node.zero_pad(64),
    fails_one_in: 10,
    late_test: "disk",
    late_node: node.zero_pad(64),
  }

  var servers = List<Expected>()
  if not rack.stream(port, edit servers) { panic("a result wasn't acknowledged") }
  servers
}

fn read_rework_list(edit session: Session) -> List<Text> {
  var serials = List<Text>()
  session.socket.add("REWORK\n")
  loop {
    match session.read_line().words().list() {
      [serial] => serials.push(serial)
      ["MORE", skip] => session.socket.add("REWORK {skip}\n")
      ["END", _] => return serials
      else => panic("a page of the rework list is malformed")
    }
  }
}

fn main() {
  port = collector.first_port()
  first_run = collector.start(port)
  servers = tasks.map_index(node_count, node => run_node(port, node)).flat_map(rack => rack)
  collector.kill(first_run)

  second_run = collector.start(port)
  check_verdicts(port, servers)

  var technician = Session(port)
  failed =
    servers.filter(server => server.verdict.starts_with("FAILED")).map(server => server.serial)
  if read_rework_list(edit technician).sorted() != failed { panic("the rework list is wrong") }

  collector.stop_cleanly(second_run)
}
