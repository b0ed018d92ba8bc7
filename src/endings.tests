// How a connection ends after an error, whatever its client does meanwhile.
import net
import tasks
import server/scenarios { checkpoint, send_sigterm, set_disk_fault, wait }
import ./scenes { fail_servers, read_to_end, send, with_server }

with scenarios

table Error | line: Str                  | reply: Str {
  bad       | "RESULT X disk MAYBE r\n"  | "ERR bad\n"
  unopened  | "RESULT X disk PASS r 2\n" | "ERR unopened\n"
  down      | "RESULT X disk PASS r\n"   | "ERR down\n"
}

// A page is 13 KB. The socket holds about five, and the server as many again before it holds back.
type PageCount = Int where 0 <= it <= 14

// Asks for pages and then provokes the error. Returns the connection, and all that it's owed.
fn connect_and_provoke(error: Error, page_count: PageCount) -> (net.Conn, Text) {
  page = fail_servers(200)
  if error is :down { set_disk_fault(:full) }
  socket = net.connect("127.0.0.1", 8090)
  socket.add("REWORK\n".repeat(page_count) + error.line)
  (socket, page.repeat(page_count) + error.reply)
}

// Returns false if the connection has been dropped.
fn send_more(socket: net.Conn) -> Bool { Net.write(socket, "RESULT Y disk FAIL r\n") is :sent }

fn read_exactly(socket: net.Conn, size: Size) -> List<u8> {
  var received = List<u8>()
  while received.size < size {
    expect Net.read(socket, edit received, size - received.size) is :ok(_)
  }

  received
}

// Ten of these pauses are five minutes at most.
type PauseSeconds = Int where 0 <= it <= 30

test "a client that keeps reading gets every reply, its error and the end" (
  page_count: PageCount,
  pause: PauseSeconds,
  is_sending: [Bool; 10],
) {
  error = each(Error.all)
  with_server(() => {
    (socket, owed) = connect_and_provoke(error, page_count)
    var received = List<u8>()
    for step in 0..10 {
      wait(1s * pause)
      if is_sending[step] { expect send_more(socket) }
      received.extend(read_exactly(socket, owed.size * (step + 1) / 10 - received.size))
    }

    expect received == owed.bytes
    expect tasks.limit_waits(10ms, () => socket.next()) is none

    set_disk_fault(:ok)
    wait(10s)
    expect send("desk", "VERDICT Y\n") == "PENDING memory disk\n"
  })
}

test "a client that sends a long backlog before it reads still gets its error" {
  error = each(Error.all)
  with_server(() => {
    (socket, owed) = connect_and_provoke(error, 1)
    wait(1m)
    socket.add("RESULT Y disk FAIL r\n".repeat(50_000))
    if each(true, false) { Net.shutdown(socket) }
    expect read_to_end(socket) == owed.bytes
    expect send("desk", "VERDICT Y\n") == "PENDING memory disk\n"
  })
}

test "a connection is dropped within ten minutes of its error, whatever its client does" {
  (error, page_count) = (each(Error.all), each(0, 8))
  (is_reading, is_sending) = (each(true, false), each(true, false))
  with_server(() => {
    (socket, _) = connect_and_provoke(error, page_count)
    for _ in 0..20 {
      var received = List<u8>()
      if is_reading { _ = Net.read(socket, edit received, 100) }
      if is_sending { _ = send_more(socket) }
      wait(30s)
    }

    // It may take a write and a round trip to learn that the other end has gone.
    _ = send_more(socket)
    wait(1s)
    expect not send_more(socket)
  })
}

test "a client that leaves replies waiting for a minute is still closed after an error" {
  error = each(Error.all)
  with_server(() => {
    (socket, _) = connect_and_provoke(error, 8)
    for _ in 0..6 {
      _ = send_more(socket)
      wait(10.5s)
    }

    expect read_to_end(socket) fails e and e.cause is :gone
  })
}

test "a stop doesn't wait for a client that has had an error and goes on sending" {
  page_count = each(0, 8)
  with_server(() => {
    (socket, _) = connect_and_provoke(:bad, page_count)
    wait(1s)
    since = checkpoint()
    tasks.cancel_when(
      send_sigterm,
      () => while tasks.sleep(100ms) is :woke { _ = send_more(socket) },
    )
    expect since.exit_codes() == [0]
    expect checkpoint().at - since.at < 4_500
  })
}
