// Clients that read slowly, never read or fall silent, and how their connections end.
import net
import tasks
import server/scenarios { checkpoint, send_sigterm, set_disk_fault, wait, write_bytes }
import ./scenes { fail_servers, read_to_end, send, with_server }

with scenarios

test "a silent connection is closed after ten minutes" {
  with_server(() => {
    expect send("a", "RESULT S1 di") == ""
    wait(9m)
    expect not write_bytes("a", "", 1s).is_closed()
    wait(1m)
    expect write_bytes("a", "", 1s).is_closed()
  })
}

test "a client that stops reading holds up nobody else, and loses no reply" {
  request = each("REWORK\n", "QUEUE\n")
  with_server(() => {
    rework_page = fail_servers(200)
    dues = List.filled_by(200, i => "DUE {i.zero_pad(64)} 1 {i + 1} disk a\n")
    page = if request == "QUEUE\n" { "{dues.join("")}END 200\n" } else { rework_page }

    slow = net.connect("127.0.0.1", 8090)
    slow.add(request.repeat(40))
    slow.add("RESULT S1 disk PASS slow\n")
    Net.shutdown(slow)
    wait(5s)

    // The slow client's result is still waiting behind its unread replies.
    expect send("node", "RESULT S1 memory PASS a\n") == "OK 201\n"
    expect read_to_end(slow).utf8_lossy() == page.repeat(40) + "OK 202\n"
  })
}

// Opens a connection that's owed far more replies than its socket can hold, and returns it with
// those replies.
fn connect_with_backlog() -> (net.Conn, Text) {
  page = fail_servers(200)
  socket = net.connect("127.0.0.1", 8090)
  socket.add("REWORK\n".repeat(40) + "RESULT S1 disk FAIL slow\n")
  Net.shutdown(socket)
  (socket, page.repeat(40) + "OK 201\n")
}

test "a client that reads something within each minute gets all of its replies" {
  with_server(() => {
    (slow, owed) = connect_with_backlog()
    var received = List<u8>()
    for _ in 0..3 {
      wait(59s)
      received.extend(slow.next() else panic("the connection was closed"))
    }

    expect received.size < owed.size
    expect received + read_to_end(slow) == owed.bytes
  })
}

test "a client that reads nothing for a minute is closed, and its waiting requests aren't run" {
  with_server(() => {
    (slow, _) = connect_with_backlog()
    wait(61s)
    expect read_to_end(slow) fails e and e.cause is :gone
    expect send("technician", "VERDICT S1\n") == "PENDING memory disk\n"
  })
}

test "a client that doesn't read can't make the server take in requests without limit" {
  with_server(() => {
    (page, slow) = (fail_servers(200), net.connect("127.0.0.1", 8090))
    flood = "REWORK\n".repeat(100_000)
    expect tasks.limit_waits(30s, () => slow.add(flood)) fails e and e.cause is :timed_out
    expect send("technician", "REWORK\n") == page
  })
}

test "a slow reader gets its last replies before its connection is closed" {
  page_count = each(1..=3)  // One of these leaves the connection with no room for the rest.
  with_server(() => {
    (page, slow) = (fail_servers(1_000), net.connect("127.0.0.1", 8090))
    slow.add("REWORK\n".repeat(page_count) + "VERDICT S1\n".repeat(60) + "bad line\n")
    wait(5s)
    expect read_to_end(slow).utf8_lossy()
      == page.repeat(page_count) + "PENDING memory disk\n".repeat(60) + "ERR bad\n"
  })
}

test "a shutdown gives a slow reader time to take whole replies" {
  with_server(() => {
    (slow, owed) = connect_with_backlog()
    wait(5s)
    (_, received) = tasks.all(send_sigterm, () => {
      wait(2s)
      read_to_end(slow)
    })

    expect owed.bytes.starts_with(received) and received.ends_with("END 200\n")
  })
}

// ## After an error

table Error | line: Str                  | reply: Str {
  bad       | "RESULT X disk MAYBE r\n"  | "ERR bad\n"
  unopened  | "RESULT X disk PASS r 2\n" | "ERR unopened\n"
  down      | "RESULT X disk PASS r\n"   | "ERR down\n"
}

// A page is 13 KB. The socket holds about five, and the server as many again before it holds back.
type PageCount = Int where 0 <= it <= 14

// Asks for pages and then provokes the error. Returns the connection, and all that it's owed.
fn connect_and_provoke(error: Error, page_count: PageCount) -> (net.Conn, Text) {
  page = fail_servers(200)
  if error is :down { set_disk_fault(:full) }
  socket = net.connect("127.0.0.1", 8090)
  socket.add("REWORK\n".repeat(page_count) + error.line)
  (socket, page.repeat(page_count) + error.reply)
}

// Returns false if the connection has been dropped.
fn send_more(socket: net.Conn) -> Bool { Net.write(socket, "RESULT Y disk FAIL r\n") is :sent }

fn read_exactly(socket: net.Conn, size: Size) -> List<u8> {
  var received = List<u8>()
  while received.size < size {
    expect Net.read(socket, edit received, size - received.size) is :ok(_)
  }

  received
}

// Ten of these pauses are five minutes at most.
type PauseSeconds = Int where 0 <= it <= 30

test "a client that keeps reading gets every reply, its error and the end" (
  page_count: PageCount,
  pause: PauseSeconds,
  is_sending: [Bool; 10],
) {
  error = each(Error.all)
  with_server(() => {
    (socket, owed) = connect_and_provoke(error, page_count)
    var received = List<u8>()
    for step in 0..10 {
      wait(1s * pause)
      if is_sending[step] { expect send_more(socket) }
      received.extend(read_exactly(socket, owed.size * (step + 1) / 10 - received.size))
    }

    expect received == owed.bytes
    expect tasks.limit_waits(10ms, () => socket.next()) is none

    set_disk_fault(:ok)
    wait(10s)
    expect send("desk", "VERDICT Y\n") == "PENDING memory disk\n"
  })
}

test "a client that sends a long backlog before it reads still gets its error" {
  error = each(Error.all)
  with_server(() => {
    (socket, owed) = connect_and_provoke(error, 1)
    wait(1m)
    socket.add("RESULT Y disk FAIL r\n".repeat(50_000))
    if each(true, false) { Net.shutdown(socket) }
    expect read_to_end(socket) == owed.bytes
    expect send("desk", "VERDICT Y\n") == "PENDING memory disk\n"
  })
}

test "a connection is dropped within ten minutes of its error, whatever its client does" {
  (error, page_count) = (each(Error.all), each(0, 8))
  (is_reading, is_sending) = (each(true, false), each(true, false))
  with_server(() => {
    (socket, _) = connect_and_provoke(error, page_count)
    for _ in 0..20 {
      var received = List<u8>()
      if is_reading { _ = Net.read(socket, edit received, 100) }
      if is_sending { _ = send_more(socket) }
      wait(30s)
    }

    // It may take a write and a round trip to learn that the other end has gone.
    _ = send_more(socket)
    wait(1s)
    expect not send_more(socket)
  })
}

test "a client that leaves replies waiting for a minute is still closed after an error" {
  error = each(Error.all)
  with_server(() => {
    (socket, _) = connect_and_provoke(error, 8)
    for _ in 0..6 {
      _ = send_more(socket)
      wait(10.5s)
    }

    expect read_to_end(socket) fails e and e.cause is :gone
  })
}

test "a stop doesn't wait for a client that has had an error and goes on sending" {
  page_count = each(0, 8)
  with_server(() => {
    (socket, _) = connect_and_provoke(:bad, page_count)
    wait(1s)
    since = checkpoint()
    tasks.cancel_when(
      send_sigterm,
      () => while tasks.sleep(100ms) is :woke { _ = send_more(socket) },
    )
    expect since.exit_codes() == [0]
    expect checkpoint().at - since.at < 4_500
  })
}
