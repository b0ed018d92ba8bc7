// Runs the built server with 100,000 servers in the queue, and the longest names allowed. A page
// and a RETEST have to be about as quick as with a few thousand, and a reader mustn't miss anyone.
import net
import tasks
import ./collector { Session, exchange }
import ./timing { few }

const many = 100_000

const retests_per_attempt = 60
const timed_retests = timing.attempts * retests_per_attempt

// Server n is failed by result n.
fn name(n: Int) -> Text { n.zero_pad(64) }

fn fail_servers(edit session: Session, count: Int) {
  numbers = List.filled_by(count, i => i + 1)
  exchange(edit session, numbers, n => "RESULT {name(n)} {name(n)} FAIL {name(n)}", n => "OK {n}")
}

fn retest_servers(edit session: Session, numbers: [Int]) {
  exchange(edit session, numbers, n => "RETEST {name(n)} 2 {name(n)}", n => "OPENED 2 {name(n)}")
}

// Adds a page's servers to `listed`, and returns where the next page begins, if there is one.
fn read_page(edit session: Session, after: Int, edit listed: List<Int>) -> Int? {
  session.socket.add("QUEUE {after}\n")
  loop {
    line = session.read_line()
    match line.words().list() {
      ["DUE", _, _, number, _, _] => {
        n = number.to_int() else panic("a number is malformed")
        if line != "DUE {name(n)} 1 {n} {name(n)} {name(n)}" { panic("an entry is wrong") }
        listed.push(n)
      }
      ["MORE", next] => return next.to_int() else panic("a number is malformed")
      ["END", _] => return none
      else => panic("a page of the queue is malformed")
    }
  }
}

fn read_queue(port: net.Port) -> List<Int> {
  var session = Session(port), listed = List<Int>(), after = 0
  while read_page(edit session, after, edit listed) is some(next) { after = next }
  listed
}

// The last page is short, so that a search for its start would show.
type Work = first_page | last_page | retests

fn do_work(edit session: Session, work: Work, attempt: Int, last: Int) {
  var listed = List<Int>()
  match work {
    :first_page => _ = read_page(edit session, 0, edit listed)
    :last_page => _ = read_page(edit session, last - 1, edit listed)
    :retests => retest_servers(
      edit session,
      List.filled_by(retests_per_attempt, i => attempt * retests_per_attempt + i + 1),
    )
  }
}

fn compare_with_short_queue(edit large: Session, last: Int) {
  timing.with_small_collector(small_port => {
    var small = Session(small_port)
    fail_servers(edit small, few)
    for work in Work.all {
      timing.expect_about_as_quick(
        work.name,
        on_small: attempt => do_work(edit small, work, attempt, few),
        on_large: attempt => do_work(edit large, work, attempt, last),
      )
    }
  })
}

fn main() {
  port = collector.first_port()
  first_run = collector.start(port)
  var session = Session(port)
  fail_servers(edit session, timed_retests + many)
  compare_with_short_queue(edit session, timed_retests + many)

  // Two technicians retest two thirds of the servers, from both ends, while a third reads.
  queued = List.filled_by(many, i => timed_retests + i + 1)
  staying = queued.filter(n => n % 3 == 0)
  (_, _, listed) = tasks.all(
    () => retest_servers(edit session, queued.filter(n => n % 3 == 1)),
    () => {
      var other = Session(port)
      retest_servers(edit other, queued.filter(n => n % 3 == 2).reversed())
    },
    () => read_queue(port),
  )
  if listed.filter(n => n % 3 == 0) != staying { panic("the reader missed a server") }

  collector.kill(first_run)
  for _ in 0..2 {
    server = collector.start(port)
    if read_queue(port) != staying { panic("the queue is wrong after a restart") }
    collector.stop_cleanly(server)
  }
}
