// Runs the built server with a million servers on record, and the longest names allowed. A CLEAR
// has to be about as quick as with a few thousand, and has to outlast a kill and a clean stop.
import exec
import net
import settings
import tasks
import ./collector { Session, exchange, start }

const few = 5_000
const many = 1_000_000

// These load the servers together, so that they share their waits for the disk.
const node_count = 100

const attempts = 40
const clears_per_attempt = 60
const cleared_count = attempts * clears_per_attempt

// The best times differ by far less than this. Work that grew with the number of servers would take
// 200 times as long.
const max_slowdown = 5

fn name(n: Int) -> Text { n.zero_pad(64) }

fn numbers_from(first: Int, count: Int) -> List<Int> { List.filled_by(count, i => first + i) }

// Each of the first `count` servers passes its disk test.
fn pass_servers(port: net.Port, count: Int) {
  per_node = count / node_count
  _ = tasks.map_index(node_count, node => {
    var session = Session(port)
    for batch in numbers_from(node * per_node, per_node).chunks(200) {
      session.socket.add(batch.map(n => "RESULT {name(n)} disk PASS {name(node)}\n").join(""))
      for _ in batch {
        if not session.read_line().starts_with("OK ") { panic("a result wasn't acknowledged") }
      }
    }
  })
}

fn time_clears(edit session: Session, attempt: Int) -> Duration {
  numbers = numbers_from(attempt * clears_per_attempt, clears_per_attempt)
  began = Clock.monotonic()
  exchange(edit session, numbers, n => "CLEAR {name(n)} 1", _ => "CLEARED 1")
  Clock.monotonic() - began
}

// Takes turns with a second collector, so that whatever else the machine is doing slows both.
fn compare_with_few_servers(port: net.Port, other_port: net.Port) {
  server = start(other_port, folder: "few")
  pass_servers(other_port, few)

  var large = Session(port), small = Session(other_port), with_few = forever, with_many = forever
  for attempt in 0..attempts {
    with_few = min(with_few, time_clears(edit small, attempt))
    with_many = min(with_many, time_clears(edit large, attempt))
  }

  Console.print("clears: {with_few} with few servers, and {with_many} with many")
  if with_many > with_few * max_slowdown { panic("CLEAR is slower with many servers") }
  _ = exec.stop(server, :kill, 10s)
}

fn main() {
  port = settings.port("PORT") else panic("PORT isn't set")
  first_run = start(port)
  pass_servers(port, many)
  compare_with_few_servers(port, net.Port(port + 1))
  _ = exec.stop(first_run, :kill, 10s)

  for _ in 0..2 {
    server = start(port)
    var session = Session(port)
    exchange(
      edit session,
      numbers_from(0, few),
      n => "VERDICT {name(n)}",
      n => if n < cleared_count { "PENDING memory disk" } else { "PENDING memory" },
    )
    if exec.stop(server, :term, 2m) is not :exited(0) { panic("the server didn't stop cleanly") }
  }
}
