// `ERR bad` and `ERR unopened` each end their connection, and are logged once. `ERR down` is in
// durability.tests, and how an error reaches a slow reader is in slow_clients.tests.
import net
import tasks
import server/scenarios { checkpoint, kill, set_disk_fault, start, wait, write_bytes }
import ./scenes { read_to_end, send, send_and_finish, with_server }

with scenarios

test "a bad line closes its connection, and the lines after it aren't run" {
  with_server(() => {
    line = each("POST / HTTP/1.1", "", "RESULT S1 disk MAYBE a", "x".repeat(2_000))
    reply = write_bytes("a", "RESULT S1 disk PASS a\n{line}\nRESULT S1 disk PASS a\n", 1s)
    expect reply.bytes() == "OK 1\nERR bad\n"
    expect reply.is_closed()
    expect send("b", "RESULT S2 disk PASS b\n") == "OK 2\n"
  })
}

test "a request with a word that's missing, extra or out of range is a bad line" {
  line = each(
    "RESULT SN1 disk PASS r1 0",
    "VERDICT SN1 1000",
    "RETEST SN1 3",
    "STATUS SN1 2",
    "QUEUE -1",
    "CLEAR SN1",
    "CLEAR SN1 0",
    "CLEAR SN1 1000",
    "CLEAR SN1 1 ann",
  )
  with_server(() => {
    reply = write_bytes("a", "{line}\n", 1s)
    expect reply.bytes() == "ERR bad\n" and reply.is_closed()
  })
}

test "a result for a burn-in that isn't open closes its connection, and nothing after it is run" {
  // A turn has 64 requests, so what follows may be in the same batch or in the next.
  earlier_count = each(0, 1, 63, 64)
  following = each("RESULT S1 disk PASS a\n", "VERDICT S1\n", "bad line\n")
  with_server(() => {
    lines =
      "RESULT S2 disk PASS a\n".repeat(earlier_count) + "RESULT S1 disk FAIL a 2\n" + following
    reply = write_bytes("a", lines, 1s)
    acknowledgments = List.filled_by(earlier_count, i => "OK {i + 1}\n").join("")
    expect reply.bytes() == "{acknowledgments}ERR unopened\n" and reply.is_closed()

    // The log has the whole batch, so a restart has to stop at the same place.
    if each(true, false) {
      kill()
      start([])
    }

    expect send("b", "VERDICT S1\nREWORK\nRESULT S2 disk PASS b\n")
      == "PENDING memory disk\nEND 0\nOK {earlier_count + 1}\n"
  })
}

// ## The log

fn is_printable(text: Str) -> Bool { text.bytes.all(byte => ' ' <= byte <= '~') }

// The one log line since the checkpoint has to give back the line's exact bytes.
fn expect_logged(since: scenarios.Checkpoint, error: Str, sent: [u8]) {
  expect since.log_lines().size == 1
  logged = since.log_lines()[0]
  expect is_printable(logged)
  beginning = "refused a line error=\"{error}\" client=\"127.0.0.1\" line=\""
  expect logged.strip_prefix(beginning)?.strip_suffix("\"") is some(line)
    and not line.has('"')
    and line.bytes.percent_decode() == sent
}

// A turn has 64 requests, so the line with the error may be anywhere in the first two.
type EarlierCount = Int where 0 <= it <= 130

// Each of these is accepted, even the result for a later burn-in.
fn accepted_lines(count: EarlierCount) -> Text {
  lines: List<Text> = ["RESULT S disk FAIL a", "RETEST S 2 ann", "RESULT S disk PASS a 2", "QUEUE"]
  List.filled_by(count, i => "{lines[if i == 100 { 3 } else { i % 3 }]}\n").join("")
}

// Sends the line amid others, and expects its error to be the last reply and the only one logged.
fn expect_error(earlier_count: EarlierCount, line: [u8], error: Str) {
  with_server(() => {
    since = checkpoint()
    later = "RESULT LATER disk FAIL a 2\nlater\n"
    input = concat([accepted_lines(earlier_count), line, "\r\n", later])
    expect write_bytes("node", input, 10s).bytes().ends_with("{error}\n")
    expect_logged(since, error, line)
  })
}

type Junk = List<u8> where it.size <= 1_000

test "a bad line is logged once, whatever its bytes" (earlier_count: EarlierCount, junk: Junk) {
  expect_error(earlier_count, concat(["?", junk.filter(byte => byte != '\n')]), "ERR bad")
}

test "a result for an unopened burn-in is logged once, as it was sent" (count: EarlierCount) {
  line = each("RESULT sn1 disk FAIL a 2", " RESULT\tS  \"%41\\ PASS\ra 003 ")
  expect_error(count, line, "ERR unopened")
}

test "the longest line is logged whole, even if every byte has to be escaped" {
  expect_error(0, List.filled(1_022, each(u8(0), '\r', '"', '%', '\\', 127, 255)), "ERR bad")
}

test "a FAIL that gets an error is logged, and a question that gets REFUSED isn't" {
  with_server(() => {
    for (node, error) in [("räck", "ERR bad"), ("r 2", "ERR unopened")] {
      (since, line) = (checkpoint(), "RESULT SN1 disk FAIL {node}")
      expect send("node", "{line}\n") == "{error}\n"
      expect_logged(since, error, line)
    }

    since = checkpoint()
    expect send("desk", "VERDICT SN1 2\n") == "REFUSED 1\n"
    expect since.log_lines().is_empty()
  })
}

test "a blank line is logged" { expect_error(0, "", "ERR bad") }

test "a line over the limit is logged as too long" {
  with_server(() => {
    since = checkpoint()
    input = "STATUS S\n{"x".repeat(1_025)}{each("", "\n")}"
    reply = if each(true, false) { send("node", input) } else { send_and_finish(input) }
    expect reply.ends_with("ERR bad\n")
    expect since.log_lines()
      == [`refused a line that's too long error="ERR bad" client="127.0.0.1"`]
  })
}

const last_line: Str = "RESULT N disk FAIL r 1\r\n"

type Cut = Int where 0 <= it <= last_line.size

test "wherever the input ends, all of it is answered or gets ERR bad" (
  count: EarlierCount,
  cut: Cut,
) {
  with_server(() => {
    (since, socket) = (checkpoint(), net.connect("127.0.0.1", 8090))
    socket.add("RESULT S disk PASS a\n".repeat(count) + last_line[..cut])
    wait(each(0s, 1s))  // The end may arrive with the last bytes, or once they've been read.
    Net.shutdown(socket)

    is_whole = cut == last_line.size
    is_cut_short = cut > 0 and not is_whole
    acknowledgments = List.filled_by(if is_whole { count + 1 } else { count }, i => "OK {i + 1}\n")
    expect read_to_end(socket).utf8_lossy()
      == acknowledgments.join("") + (if is_cut_short { "ERR bad\n" } else { "" })
    expect send("desk", "VERDICT N\n").starts_with("FAILED") == is_whole
    if is_cut_short {
      expect_logged(since, "ERR bad", last_line[..cut])
    } else {
      expect since.log_lines().is_empty()
    }
  })
}

test "a last FAIL with no line ending is logged, and doesn't count" {
  with_server(() => {
    since = checkpoint()
    expect send_and_finish("RESULT N memory PASS r\nRESULT N disk PASS r\nRESULT N disk FAIL r")
      == "OK 1\nOK 2\nERR bad\n"
    expect send_and_finish("STATUS N\n") == "BURNIN 1 PASSED 2 disk r\n"
    expect_logged(since, "ERR bad", "RESULT N disk FAIL r")
  })
}

test "a client gets only its first error, and only that is logged" {
  with_server(() => {
    since = checkpoint()
    expect send_and_finish("RESULT T memory PASS r\nRESULT T disk FAIL r 2\nRESULT T disk FAIL r")
      == "OK 1\nERR unopened\n"
    expect_logged(since, "ERR unopened", "RESULT T disk FAIL r 2")
    expect send("desk", "STATUS T\n") == "BURNIN 1 PENDING disk\n"
  })
}

test "any bytes after the last line ending are a bad line, even blank ones" {
  rest = each(" ", "\r", "STATUS S", "STATUS S".pad_end(1_024))
  with_server(() => {
    since = checkpoint()
    expect send_and_finish("QUEUE\n{rest}") == "END 0\nERR bad\n"
    expect_logged(since, "ERR bad", rest)
  })
}

test "nodes that get errors together each have their own line in the log" {
  with_server(() => {
    set_disk_fault(:slow(100ms))  // so that they share rounds
    since = checkpoint()
    lines = List.filled_by(20, i => "RESULT S{i} disk FAIL a {i % 2 * 2}")
    replies = tasks.map_index(20, i => send("node-{i}", "{accepted_lines(i)}{lines[i]}\n"))
    expect since.log_lines().size == 20
    for i, line in lines {
      error = if i % 2 == 0 { "ERR bad" } else { "ERR unopened" }
      expect replies[i].ends_with("{error}\n")
      expect since.log_lines().any(logged => logged.contains(error) and logged.contains(line))
    }
  })
}

test "an error isn't logged again when the data is loaded" {
  with_server(() => {
    expect send("node", "RESULT S1 disk FAIL a 2\n") == "ERR unopened\n"
    kill()
    since = checkpoint()
    start([])
    expect not since.was_logged("ERR")
  })
}
