// Runs the built server with a million servers on record, and the longest names allowed. A CLEAR
// has to be about as quick as with a few thousand, and has to outlast a kill and a clean stop.
import net
import tasks
import ./collector { Session, exchange }
import ./timing { few }

const many = 1_000_000

// These load the servers together, so that they share their waits for the disk.
const node_count = 100

const clears_per_attempt = 60
const cleared_count = timing.attempts * clears_per_attempt

fn name(n: Int) -> Text { n.zero_pad(64) }

fn numbers_from(first: Int, count: Int) -> List<Int> { List.filled_by(count, i => first + i) }

// Each of the first `count` servers passes its disk test.
fn pass_servers(port: net.Port, count: Int) {
  per_node = count / node_count
  _ = tasks.map_index(node_count, node => {
    var session = Session(port)
    for batch in numbers_from(node * per_node, per_node).chunks(200) {
      session.socket.add(batch.map(n => "RESULT {name(n)} disk PASS {name(node)}\n").join(""))
      for _ in batch {
        if not session.read_line().starts_with("OK ") { panic("a result wasn't acknowledged") }
      }
    }
  })
}

fn clear_servers(edit session: Session, attempt: Int) {
  numbers = numbers_from(attempt * clears_per_attempt, clears_per_attempt)
  exchange(edit session, numbers, n => "CLEAR {name(n)} 1", _ => "CLEARED 1")
}

fn compare_with_few_servers(port: net.Port) {
  timing.with_small_collector(small_port => {
    pass_servers(small_port, few)
    var large = Session(port), small = Session(small_port)
    timing.expect_about_as_quick(
      "clears",
      on_small: attempt => clear_servers(edit small, attempt),
      on_large: attempt => clear_servers(edit large, attempt),
    )
  })
}

fn main() {
  port = collector.first_port()
  first_run = collector.start(port)
  pass_servers(port, many)
  compare_with_few_servers(port)
  collector.kill(first_run)

  for _ in 0..2 {
    server = collector.start(port)
    var session = Session(port)
    exchange(
      edit session,
      numbers_from(0, few),
      n => "VERDICT {name(n)}",
      n => if n < cleared_count { "PENDING memory disk" } else { "PENDING memory" },
    )
    collector.stop_cleanly(server, timeout: 2m)
  }
}
