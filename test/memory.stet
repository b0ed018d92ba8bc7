// Runs the built server with little memory, which a scene can't do, until it answers `ERR down`.
// However much it took in, a clean stop has to save a snapshot, and every verdict has to come back.
import exec
import io
import net
import ./collector { Expected, check_verdicts }
import ./racks { Rack }

// A repeated result comes from this node. It's logged, but a snapshot leaves it out.
const repeating_node: Str = "only-in-the-log"

const servers_per_rack = 500

// The size of each serial number and node name, and how often a server fails.
table Load   | name_size: Size | fails_one_in: Int {
  typical    | 12              | 10
  long_names | 64              | 10
  all_fail   | 12              | 1
}

fn start_small(port: net.Port) -> exec.Child {
  collector.start(port, [exec.EnvVar { name: "STET_MEMORY", value: "32M" }])
}

// Streams one more rack's results, and returns false if there was no room for them all.
fn report_rack(port: net.Port, load: Load, edit servers: List<Expected>) -> Bool {
  rack = Rack {
    serials: List.filled_by(servers_per_rack, i => (servers.size + i).zero_pad(load.name_size)),
    node: servers.size.zero_pad(load.name_size),
    fails_one_in: load.fails_one_in,
    late_test: "memory",
    late_node: repeating_node,
  }

  rack.stream(port, edit servers)
}

fn is_repeat_on_disk() -> Bool {
  for name in io.list_names("data") {
    if io.read("data/{name}").contains(repeating_node) { return true }
  }

  false
}

fn check_and_stop(take server: exec.Child, port: net.Port, servers: [Expected]) {
  check_verdicts(port, servers)
  collector.stop_cleanly(server)
  if is_repeat_on_disk() {
    panic("the stop left a log, which another build would refuse")
  }
}

fn fill(port: net.Port, load: Load) {
  var servers = List<Expected>(), has_room = true
  first_run = start_small(port)
  if not report_rack(port, load, edit servers) { panic("there was no room for the first rack") }
  if not is_repeat_on_disk() { panic("a repeat wasn't logged") }
  check_and_stop(first_run, port, servers)

  while has_room {
    server = start_small(port)
    for _ in 0..10 {
      has_room = has_room and report_rack(port, load, edit servers)
    }

    check_and_stop(server, port, servers)
  }

  if servers.size < 10_000 { panic("results got ERR down long before memory was full") }

  check_and_stop(start_small(port), port, servers)
}

fn main() {
  port = collector.first_port()
  for load in Load.all {
    fill(port, load)
    io.remove_tree("data")
  }
}
