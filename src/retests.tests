// A server's numbered burn-ins, through the real main.
import server/scenarios { kill, start, write_bytes }
import ./scenes { send, with_server }

with scenarios

test "burn-in 1 is always open, and is the one that's meant without a number" {
  with_server(() => {
    expect send("a", "VERDICT S1 1\nVERDICT S1 2\n") == "PENDING memory disk\nREFUSED 1\n"
    expect send("a", "RESULT S1 disk PASS a 1\nRESULT S1 memory PASS a\n") == "OK 1\nOK 2\n"
    expect send("a", "VERDICT S1\nVERDICT S1 1\n") == "PASSED 2 memory a\n".repeat(2)
  })
}

test "a result for a burn-in that isn't open closes its connection, and nothing after it is run" {
  // A turn has 64 requests, so what follows may be in the same batch or in the next.
  earlier_count = each(0, 1, 63, 64)
  following = each("RESULT S1 disk PASS a\n", "VERDICT S1\n", "bad line\n")
  with_server(() => {
    lines =
      "RESULT S2 disk PASS a\n".repeat(earlier_count) + "RESULT S1 disk FAIL a 2\n" + following
    reply = write_bytes("a", lines, 1s)
    acknowledgments = List.filled_by(earlier_count, i => "OK {i + 1}\n").join("")
    expect reply.bytes() == "{acknowledgments}ERR unopened\n" and reply.is_closed()

    // The log has the whole batch, so a restart has to stop at the same place.
    if each(true, false) {
      kill()
      start([])
    }

    expect send("b", "VERDICT S1\nREWORK\nRESULT S2 disk PASS b\n")
      == "PENDING memory disk\nEND 0\nOK {earlier_count + 1}\n"
  })
}
