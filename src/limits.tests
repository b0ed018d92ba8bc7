// Tries the limit on a line's size from both sides, and clients that are slow to read.
import net
import tasks
import server/scenarios { send_sigterm, wait, write_bytes }
import ./scenes { fail_servers, read_to_end, send, with_server }

with scenarios

// A result that's padded with spaces to this many bytes, including its ending.
fn line_of_size(size: Size, ending: Str) -> Text {
  "RESULT S1 disk FAIL a".pad_end(size - ending.size) + ending
}

// Sends a line in two pieces, the second of which has this many bytes.
fn send_in_pieces(line: Str, last_size: Size) -> scenarios.Reply {
  cut = line.size - last_size
  expect send("node", line[..cut]) == ""
  write_bytes("node", line[cut..], 1s)
}

test "a line of 1,024 bytes is run, however it arrives" {
  with_server(() => {
    reply = send_in_pieces(line_of_size(1_024, each("\n", "\r\n")), each(1, 2, 1_024))
    expect reply.bytes() == "OK 1\n" and not reply.is_closed()
    expect send("technician", "VERDICT S1\n") == "FAILED 1 disk a\n"
  })
}

test "a line of 1,025 bytes isn't run, however it arrives" {
  with_server(() => {
    reply = send_in_pieces(line_of_size(1_025, each("\n", "\r\n")), each(1, 2, 1_025))
    expect reply.bytes() == "ERR bad\n" and reply.is_closed()
    expect send("technician", "VERDICT S1\n") == "PENDING memory disk\n"
  })
}

test "a line that never ends is refused once it's too long" {
  with_server(() => {
    reply = write_bytes("node", "x".repeat(1_025), 1s)
    expect reply.bytes() == "ERR bad\n" and reply.is_closed()
  })
}

// Opens a connection that's owed far more replies than its socket can hold, and returns it with
// those replies.
fn connect_with_backlog() -> (net.Conn, Text) {
  page = fail_servers(200)
  socket = net.connect("127.0.0.1", 8090)
  socket.add("REWORK\n".repeat(40) + "RESULT S1 disk FAIL slow\n")
  Net.shutdown(socket)
  (socket, page.repeat(40) + "OK 201\n")
}

test "a client that reads something within each minute gets all of its replies" {
  with_server(() => {
    (slow, owed) = connect_with_backlog()
    var received = List<u8>()
    for _ in 0..3 {
      wait(59s)
      received.extend(slow.next() else panic("the connection was closed"))
    }

    expect received.size < owed.size
    expect received + read_to_end(slow) == owed.bytes
  })
}

test "a client that reads nothing for a minute is closed, and its waiting requests aren't run" {
  with_server(() => {
    (slow, _) = connect_with_backlog()
    wait(61s)
    expect read_to_end(slow) fails e and e.cause is :gone
    expect send("technician", "VERDICT S1\n") == "PENDING memory disk\n"
  })
}

test "a client that doesn't read can't make the server take in requests without limit" {
  with_server(() => {
    (page, slow) = (fail_servers(200), net.connect("127.0.0.1", 8090))
    flood = "REWORK\n".repeat(100_000)
    expect tasks.limit_waits(30s, () => slow.add(flood)) fails e and e.cause is :timed_out
    expect send("technician", "REWORK\n") == page
  })
}

test "a slow reader gets its last replies before its connection is closed" {
  page_count = each(1..=3)  // One of these leaves the connection with no room for the rest.
  with_server(() => {
    (page, slow) = (fail_servers(1_000), net.connect("127.0.0.1", 8090))
    slow.add("REWORK\n".repeat(page_count) + "VERDICT S1\n".repeat(60) + "bad line\n")
    wait(5s)
    expect read_to_end(slow).utf8_lossy()
      == page.repeat(page_count) + "PENDING memory disk\n".repeat(60) + "ERR bad\n"
  })
}

test "a shutdown gives a slow reader time to take whole replies" {
  with_server(() => {
    (slow, owed) = connect_with_backlog()
    wait(5s)
    (_, received) = tasks.all(send_sigterm, () => {
      wait(2s)
      read_to_end(slow)
    })

    expect owed.bytes.starts_with(received) and received.ends_with("END 200\n")
  })
}
