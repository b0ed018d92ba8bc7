// Runs the built server with little memory, which a scene can't do, until it refuses a result.
// However much it took in, a clean stop has to save a snapshot, and every verdict has to come back.
import exec
import io
import net
import ./collector { Expected, Session, check_verdicts }

// A repeated result comes from this node. It's logged, but a snapshot leaves it out.
const repeating_node: Str = "only-in-the-log"

const servers_per_rack = 500

// The size of each serial number and node name, and how often a server fails.
table Load   | name_size: Size | fails_one_in: Int {
  typical    | 12              | 10
  long_names | 64              | 10
  all_fail   | 12              | 1
}

fn start_small(port: net.Port) -> exec.Child {
  collector.start(port, [exec.EnvVar { name: "STET_MEMORY", value: "32M" }])
}

// Streams one more rack's results, and adds each server whose results were all acknowledged.
// Returns false if one was refused.
fn report_rack(port: net.Port, load: Load, edit servers: List<Expected>) -> Bool {
  var session = Session(port), results = ""
  node = servers.size.zero_pad(load.name_size)
  serials = List.filled_by(servers_per_rack, i => (servers.size + i).zero_pad(load.name_size))
  for index, serial in serials {
    outcome = if index % load.fails_one_in == 0 { "FAIL" } else { "PASS" }
    results.add("RESULT {serial} memory PASS {node}\n")
    results.add("RESULT {serial} disk {outcome} {node}\n")
    results.add("RESULT {serial} memory PASS {repeating_node}\n")
  }

  session.socket.add(results)
  for index, serial in serials {
    var numbers = List<Text>()
    for _ in 0..3 {
      reply = session.read_line()
      if reply == "ERR down" { return false }
      numbers.push(reply.strip_prefix("OK ") else panic("a result got a wrong reply"))
    }

    word = if index % load.fails_one_in == 0 { "FAILED" } else { "PASSED" }
    servers.push(Expected { serial, verdict: "{word} {numbers[1]} disk {node}" })
  }

  true
}

fn is_repeat_on_disk() -> Bool {
  for name in io.list_names("data") {
    if io.read("data/{name}").contains(repeating_node) { return true }
  }

  false
}

fn check_and_stop(take server: exec.Child, port: net.Port, servers: [Expected]) {
  check_verdicts(port, servers)
  collector.stop_cleanly(server)
  if is_repeat_on_disk() {
    panic("the stop left a log, which another build would refuse")
  }
}

fn fill(port: net.Port, load: Load) {
  var servers = List<Expected>(), has_room = true
  first_run = start_small(port)
  if not report_rack(port, load, edit servers) { panic("the first rack was refused") }
  if not is_repeat_on_disk() { panic("a repeat wasn't logged") }
  check_and_stop(first_run, port, servers)

  while has_room {
    server = start_small(port)
    for _ in 0..10 {
      has_room = has_room and report_rack(port, load, edit servers)
    }

    check_and_stop(server, port, servers)
  }

  if servers.size < 10_000 {
    panic("the server refused results long before memory was full")
  }

  check_and_stop(start_small(port), port, servers)
}

fn main() {
  port = collector.first_port()
  for load in Load.all {
    fill(port, load)
    io.remove_tree("data")
  }
}
