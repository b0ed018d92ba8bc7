// `ERR bad` and `ERR unopened` each end their connection, and are logged once. `ERR down` is in
// durability.tests, and how an error reaches a slow reader is in slow_clients.tests.
import net
import tasks
import server/scenarios { checkpoint, kill, set_disk_fault, start, wait, write_bytes }
import ./scenes { is_printable, read_to_end, send, send_and_finish, with_server }

with scenarios

test "a bad line closes its connection, and the lines after it aren't run" {
  with_server(() => {
    line = each("POST / HTTP/1.1", "", "RESULT S1 disk MAYBE a", "x".repeat(2_000))
    reply = write_bytes("a", "RESULT S1 disk PASS a\n{line}\nRESULT S1 disk PASS a\n", 1s)
    expect reply.bytes() == "OK 1\nERR bad\n"
    expect reply.is_closed()
    expect send("b", "RESULT S2 disk PASS b\n") == "OK 2\n"
  })
}

test "a result for a burn-in that isn't open closes its connection, and nothing after it is run" {
  // A turn has 64 requests, so what follows may be in the same batch or in the next.
  earlier_count = each(0, 1, 63, 64)
  following = each("RESULT S1 disk PASS a\n", "VERDICT S1\n", "bad line\n")
  with_server(() => {
    lines =
      "RESULT S2 disk PASS a\n".repeat(earlier_count) + "RESULT S1 disk FAIL a 2\n" + following
    reply = write_bytes("a", lines, 1s)
    acknowledgments = List.filled_by(earlier_count, i => "OK {i + 1}\n").join("")
    expect reply.bytes() == "{acknowledgments}ERR unopened\n" and reply.is_closed()

    // The log has the whole batch, so a restart has to stop at the same place.
    if each(true, false) {
      kill()
      start([])
    }

    expect send("b", "VERDICT S1\nREWORK\nRESULT S2 disk PASS b\n")
      == "PENDING memory disk\nEND 0\nOK {earlier_count + 1}\n"
  })
}

// ## The log

// The one log line since the checkpoint has to give back the refused line's exact bytes.
fn expect_logged(since: scenarios.Checkpoint, error: Str, refused: [u8]) {
  expect since.log_lines().size == 1
  logged = since.log_lines()[0]
  expect is_printable(logged)
  beginning = "refused a line error=\"{error}\" client=\"127.0.0.1\" line=\""
  expect logged.strip_prefix(beginning)?.strip_suffix("\"") is some(line)
    and not line.has('"')
    and line.bytes.percent_decode() == refused
}

// A turn has 64 requests, so the refused line may be anywhere in the first two.
type EarlierCount = Int where 0 <= it <= 130

// Each of these is accepted, even the result for a later burn-in.
fn accepted_lines(count: EarlierCount) -> Text {
  lines: List<Text> = ["RESULT S disk FAIL a", "RETEST S 2 ann", "RESULT S disk PASS a 2", "QUEUE"]
  List.filled_by(count, i => "{lines[if i == 100 { 3 } else { i % 3 }]}\n").join("")
}

// Sends the line amid others, and expects its error to be the last reply and the only one logged.
fn expect_refused(earlier_count: EarlierCount, line: [u8], error: Str) {
  with_server(() => {
    since = checkpoint()
    later = "RESULT LATER disk FAIL a 2\nlater\n"
    input = concat([accepted_lines(earlier_count), line, "\r\n", later])
    expect write_bytes("node", input, 10s).bytes().ends_with("{error}\n")
    expect_logged(since, error, line)
  })
}

type Junk = List<u8> where it.size <= 1_000

test "a bad line is logged once, whatever its bytes" (earlier_count: EarlierCount, junk: Junk) {
  expect_refused(earlier_count, concat(["?", junk.filter(byte => byte != '\n')]), "ERR bad")
}

test "a result for an unopened burn-in is logged once, as it was sent" (count: EarlierCount) {
  line = each("RESULT sn1 disk FAIL a 2", " RESULT\tS  \"%41\\ PASS\ra 003 ")
  expect_refused(count, line, "ERR unopened")
}

test "the longest line is logged whole, even if every byte has to be escaped" {
  expect_refused(0, List.filled(1_022, each(u8(0), '\r', '"', '%', '\\', 127, 255)), "ERR bad")
}

test "a blank line is logged" { expect_refused(0, "", "ERR bad") }

test "a line over the limit is logged as too long" {
  with_server(() => {
    since = checkpoint()
    input = "STATUS S\n{"x".repeat(1_025)}{each("", "\n")}"
    reply = if each(true, false) { send("node", input) } else { send_and_finish(input) }
    expect reply.ends_with("ERR bad\n")
    expect since.log_lines()
      == [`refused a line that's too long error="ERR bad" client="127.0.0.1"`]
  })
}

const last_line: Str = "RESULT N disk FAIL r 1\r\n"

type Cut = Int where 0 <= it <= last_line.size

test "wherever the input ends, all of it is answered or refused" (count: EarlierCount, cut: Cut) {
  with_server(() => {
    (since, socket) = (checkpoint(), net.connect("127.0.0.1", 8090))
    socket.add("RESULT S disk PASS a\n".repeat(count) + last_line[..cut])
    wait(each(0s, 1s))  // The end may arrive with the last bytes, or once they've been read.
    Net.shutdown(socket)

    is_whole = cut == last_line.size
    is_refused = cut > 0 and not is_whole
    acknowledgments = List.filled_by(if is_whole { count + 1 } else { count }, i => "OK {i + 1}\n")
    expect read_to_end(socket).utf8_lossy()
      == acknowledgments.join("") + (if is_refused { "ERR bad\n" } else { "" })
    expect send("desk", "VERDICT N\n").starts_with("FAILED") == is_whole
    if is_refused {
      expect_logged(since, "ERR bad", last_line[..cut])
    } else {
      expect since.log_lines().is_empty()
    }
  })
}

test "any bytes after the last line ending are a bad line, even blank ones" {
  rest = each(" ", "\r", "STATUS S", "STATUS S".pad_end(1_024))
  with_server(() => {
    since = checkpoint()
    expect send_and_finish("QUEUE\n{rest}") == "END 0\nERR bad\n"
    expect_logged(since, "ERR bad", rest)
  })
}

test "nodes that are refused together each get their own line in the log" {
  with_server(() => {
    set_disk_fault(:slow(100ms))  // so that they share rounds
    since = checkpoint()
    lines = List.filled_by(20, i => "RESULT S{i} disk FAIL a {i % 2 * 2}")
    replies = tasks.map_index(20, i => send("node-{i}", "{accepted_lines(i)}{lines[i]}\n"))
    expect since.log_lines().size == 20
    for i, line in lines {
      error = if i % 2 == 0 { "ERR bad" } else { "ERR unopened" }
      expect replies[i].ends_with("{error}\n")
      expect since.log_lines().any(logged => logged.contains(error) and logged.contains(line))
    }
  })
}

test "a refusal isn't logged again when the data is loaded" {
  with_server(() => {
    expect send("node", "RESULT S1 disk FAIL a 2\n") == "ERR unopened\n"
    kill()
    since = checkpoint()
    start([])
    expect not since.was_logged("ERR")
  })
}
