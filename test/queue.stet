// Runs the built server with 100,000 servers in the queue, and the longest names allowed. A page
// and a RETEST have to be about as quick as with a few thousand, and a reader mustn't miss anyone.
import exec
import net
import settings
import tasks
import ./collector { Session, exchange, start }

const few = 5_000
const many = 100_000

const attempts = 40
const retests_per_attempt = 60
const timed_retests = attempts * retests_per_attempt

// The best times differ by far less than this. Work that grew with the queue would take over 20
// times as long.
const max_slowdown = 5

// Server n is failed by result n.
fn name(n: Int) -> Text { n.zero_pad(64) }

fn fail_servers(edit session: Session, count: Int) {
  numbers = List.filled_by(count, i => i + 1)
  exchange(edit session, numbers, n => "RESULT {name(n)} {name(n)} FAIL {name(n)}", n => "OK {n}")
}

fn retest_servers(edit session: Session, numbers: [Int]) {
  exchange(edit session, numbers, n => "RETEST {name(n)} 2 {name(n)}", n => "OPENED 2 {name(n)}")
}

// Adds a page's servers to `listed`, and returns where the next page begins, if there is one.
fn read_page(edit session: Session, after: Int, edit listed: List<Int>) -> Int? {
  session.socket.add("QUEUE {after}\n")
  loop {
    line = session.read_line()
    match line.words().list() {
      ["DUE", _, _, number, _, _] => {
        n = number.to_int() else panic("a number is malformed")
        if line != "DUE {name(n)} 1 {n} {name(n)} {name(n)}" { panic("an entry is wrong") }
        listed.push(n)
      }
      ["MORE", next] => return next.to_int() else panic("a number is malformed")
      ["END", _] => return none
      else => panic("a page of the queue is malformed")
    }
  }
}

fn read_queue(port: net.Port) -> List<Int> {
  var session = Session(port), listed = List<Int>(), after = 0
  while read_page(edit session, after, edit listed) is some(next) { after = next }
  listed
}

// The last page is short, so that a search for its start would show.
type Work = first_page | last_page | retests

fn time_work(edit session: Session, work: Work, attempt: Int, last: Int) -> Duration {
  var listed = List<Int>()
  began = Clock.monotonic()
  match work {
    :first_page => _ = read_page(edit session, 0, edit listed)
    :last_page => _ = read_page(edit session, last - 1, edit listed)
    :retests => retest_servers(
      edit session,
      List.filled_by(retests_per_attempt, i => attempt * retests_per_attempt + i + 1),
    )
  }

  Clock.monotonic() - began
}

// Takes turns with a second collector, so that whatever else the machine is doing slows both.
fn compare_with_short_queue(edit session: Session, last: Int, port: net.Port) {
  server = start(port, folder: "short")
  var short = Session(port)
  fail_servers(edit short, few)
  for work in Work.all {
    var with_few = forever, with_many = forever
    for attempt in 0..attempts {
      with_few = min(with_few, time_work(edit short, work, attempt, few))
      with_many = min(with_many, time_work(edit session, work, attempt, last))
    }

    Console.print("{work.name}: {with_few} with a short queue, and {with_many} with a long one")
    if with_many > with_few * max_slowdown { panic("a long queue is slower") }
  }

  _ = exec.stop(server, :kill, 10s)
}

fn main() {
  port = settings.port("PORT") else panic("PORT isn't set")
  first_run = start(port)
  var session = Session(port)
  fail_servers(edit session, timed_retests + many)
  compare_with_short_queue(edit session, timed_retests + many, net.Port(port + 1))

  // Two technicians retest two thirds of the servers, from both ends, while a third reads.
  queued = List.filled_by(many, i => timed_retests + i + 1)
  staying = queued.filter(n => n % 3 == 0)
  (_, _, listed) = tasks.all(
    () => retest_servers(edit session, queued.filter(n => n % 3 == 1)),
    () => {
      var other = Session(port)
      retest_servers(edit other, queued.filter(n => n % 3 == 2).reversed())
    },
    () => read_queue(port),
  )
  if listed.filter(n => n % 3 == 0) != staying { panic("the reader missed a server") }

  _ = exec.stop(first_run, :kill, 10s)
  for _ in 0..2 {
    server = start(port)
    if read_queue(port) != staying { panic("the queue is wrong after a restart") }
    if exec.stop(server, :term, 30s) is not :exited(0) { panic("the server didn't stop cleanly") }
  }
}
