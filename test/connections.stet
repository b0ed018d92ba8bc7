// The built server serves 4,000 connections at once. One more waits, and is served when there's
// room. That many connections are too slow to simulate.
import tasks
import ./collector { Session }

const max_connections = 4_000

fn expect_reply(edit session: Session, expected: Str) {
  if tasks.limit_waits(30s, () => session.read_line()) != expected { panic("a reply is wrong") }
}

fn expect_pending(edit session: Session) {
  session.socket.add("VERDICT S1\n")
  expect_reply(edit session, "PENDING memory disk")
}

fn expect_silence(session: Session) {
  _ = tasks.limit_waits(2s, () => session.socket.next()) catch e {
    if e.cause is :timed_out { return }
    fail e
  }

  panic("the connection past the limit was answered or closed")
}

fn main() {
  port = collector.first_port()
  server = collector.start(port)

  var served = List<Session>()
  for _ in 0..max_connections {
    var session = Session(port)
    expect_pending(edit session)
    served.push(session)
  }

  var waiting = Session(port)
  waiting.socket.add("RESULT S1 disk FAIL late\n")
  expect_silence(waiting)

  // Its result hasn't been run, and nobody was closed to make room for it.
  for edit session in served { session.socket.add("VERDICT S1\n") }
  for edit session in served { expect_reply(edit session, "PENDING memory disk") }

  _ = served.pop()
  expect_reply(edit waiting, "OK 1")

  served.clear()
  collector.stop_cleanly(server)
}
