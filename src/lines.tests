// How the input is cut into lines, and the limit on a line's size from both sides.
import server/scenarios { close, write_bytes }
import ./scenes { send, with_server }

with scenarios

test "a line counts only once all of it has arrived" {
  with_server(() => {
    expect send("lost", "RESULT S1 disk PASS node-1") == ""
    close("lost")

    expect send("slow", "RESULT S1 di") == ""
    expect send("slow", "sk PASS node-12\n") == "OK 1\n"
  })
}

// A result that's padded with spaces to this many bytes, including its ending.
fn line_of_size(size: Size, ending: Str) -> Text {
  "RESULT S1 disk FAIL a".pad_end(size - ending.size) + ending
}

// Sends a line in two pieces, the second of which has this many bytes.
fn send_in_pieces(line: Str, last_size: Size) -> scenarios.Reply {
  cut = line.size - last_size
  expect send("node", line[..cut]) == ""
  write_bytes("node", line[cut..], 1s)
}

test "a line of 1,024 bytes is run, however it arrives" {
  with_server(() => {
    reply = send_in_pieces(line_of_size(1_024, each("\n", "\r\n")), each(1, 2, 1_024))
    expect reply.bytes() == "OK 1\n" and not reply.is_closed()
    expect send("technician", "VERDICT S1\n") == "FAILED 1 disk a\n"
  })
}

test "a line of 1,025 bytes isn't run, however it arrives" {
  with_server(() => {
    reply = send_in_pieces(line_of_size(1_025, each("\n", "\r\n")), each(1, 2, 1_025))
    expect reply.bytes() == "ERR bad\n" and reply.is_closed()
    expect send("technician", "VERDICT S1\n") == "PENDING memory disk\n"
  })
}

test "a line that never ends gets ERR bad once it's too long" {
  with_server(() => {
    reply = write_bytes("node", "x".repeat(1_025), 1s)
    expect reply.bytes() == "ERR bad\n" and reply.is_closed()
  })
}
