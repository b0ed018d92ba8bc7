// A server's numbered burn-ins, through the real main.
import server/scenarios { kill, start, write_bytes }
import ./scenes { Stop, restart, send, with_server }

with scenarios

test "burn-in 1 is always open, and is the one that a pass or a VERDICT means without a number" {
  with_server(() => {
    expect send("a", "VERDICT S1 1\nVERDICT S1 2\n") == "PENDING memory disk\nREFUSED 1\n"
    expect send("a", "RESULT S1 disk PASS a 1\nRESULT S1 memory PASS a\n") == "OK 1\nOK 2\n"
    expect send("a", "VERDICT S1\nVERDICT S1 1\n") == "PASSED 2 memory a\n".repeat(2)
  })
}

test "a result for a burn-in that isn't open closes its connection, and nothing after it is run" {
  // A turn has 64 requests, so what follows may be in the same batch or in the next.
  earlier_count = each(0, 1, 63, 64)
  following = each("RESULT S1 disk PASS a\n", "VERDICT S1\n", "bad line\n")
  with_server(() => {
    lines =
      "RESULT S2 disk PASS a\n".repeat(earlier_count) + "RESULT S1 disk FAIL a 2\n" + following
    reply = write_bytes("a", lines, 1s)
    acknowledgments = List.filled_by(earlier_count, i => "OK {i + 1}\n").join("")
    expect reply.bytes() == "{acknowledgments}ERR unopened\n" and reply.is_closed()

    // The log has the whole batch, so a restart has to stop at the same place.
    if each(true, false) {
      kill()
      start([])
    }

    expect send("b", "VERDICT S1\nREWORK\nRESULT S2 disk PASS b\n")
      == "PENDING memory disk\nEND 0\nOK {earlier_count + 1}\n"
  })
}

test "a burn-in opens only after the one before it has failed, and starts with no results" {
  with_server(() => {
    expect send("a", "RETEST S1 2 ann\n") == "REFUSED 1\n"
    expect send("a", "RESULT S1 disk PASS a\nRESULT S1 memory PASS a\n") == "OK 1\nOK 2\n"
    expect send("a", "RETEST S1 2 ann\n") == "REFUSED 1\n"
    expect write_bytes("early", "RESULT S1 disk PASS a 2\n", 1s).bytes() == "ERR unopened\n"

    expect send("a", "RESULT S1 fan FAIL a\nRETEST S1 2 FAIL\n") == "OK 3\nOPENED 2 FAIL\n"
    expect send("a", "VERDICT S1 2\nVERDICT S1\n") == "PENDING memory disk\nFAILED 3 fan a\n"
    expect send("a", "VERDICT S2 2\nREWORK\n") == "REFUSED 1\nS1\nEND 1\n"
  })
}

test "STATUS gives the current burn-in's verdict, which an earlier one's results don't touch" {
  with_server(() => {
    expect send("desk", "STATUS s1\n") == "BURNIN 1 PENDING memory disk\n"
    expect send("a", "RESULT S1 disk FAIL a\n") == "OK 1\n"
    expect send("desk", "STATUS s1\n") == "BURNIN 1 FAILED 1 disk a\n"

    expect send("a", "RETEST S1 2 ann\nRESULT S1 disk PASS a\n") == "OPENED 2 ann\nOK 2\n"
    expect send("desk", "STATUS s1\n") == "BURNIN 2 PENDING memory disk\n"

    expect send("b", "RESULT S1 disk PASS b 2\nRESULT S1 memory PASS b 2\n") == "OK 3\nOK 4\n"
    expect send("a", "RESULT S1 memory FAIL a 1\n") == "OK 5\n"
    expect send("desk", "STATUS s1\n") == "BURNIN 2 PASSED 4 memory b\n"

    restart(each(Stop.all), "memory,disk,fan")
    expect send("after", "STATUS s1\n") == "BURNIN 2 PENDING fan\n"
  })
}

test "a server can have 999 burn-ins, and each keeps its verdict and its technician" {
  stop = each(Stop.all)
  with_server(() => {
    var lines = "", replies = "", questions = "", answers = ""
    for number in 2..=999 {
      lines.add("RESULT S1 disk FAIL a {number - 1}\nRETEST S1 {number} t{number}\n")
      replies.add("OK {number - 1}\nOPENED {number} t{number}\n")
      questions.add("VERDICT S1 {number - 1}\nRETEST S1 {number} late\n")
      answers.add("FAILED {number - 1} disk a\nOPENED {number} t{number}\n")
    }

    expect send("a", lines) == replies
    expect send("a", "RESULT S1 disk FAIL a 999\nRETEST S1 1000 ann\n") == "OK 999\nERR bad\n"

    restart(stop)
    expect send("b", questions) == answers
    expect send("b", "VERDICT S1 999\nREWORK\n") == "FAILED 999 disk a\nS1\nEND 1\n"
    expect send("b", "QUEUE\n") == "DUE S1 999 999 disk a\nEND 999\n"
  })
}

test "a server leaves the queue when it's retested, and joins at the end if it fails again" {
  stop = each(Stop.all)
  with_server(() => {
    expect send("a", "QUEUE\nRESULT S1 disk FAIL a\nRESULT S2 fan FAIL a\n")
      == "END 0\nOK 1\nOK 2\n"
    expect send("a", "RETEST S1 2 ann\nRESULT S1 memory FAIL a 1\n") == "OPENED 2 ann\nOK 3\n"
    restart(stop)
    expect send("b", "QUEUE\n") == "DUE S2 1 2 fan a\nEND 2\n"

    expect send("b", "RESULT S1 fan FAIL b 2\nRESULT S2 disk FAIL b\n") == "OK 4\nOK 5\n"
    restart(stop)
    expect send("c", "QUEUE\n") == "DUE S2 1 2 fan a\nDUE S1 2 4 fan b\nEND 4\n"
    expect send("c", "QUEUE 2\nQUEUE 4\n") == "DUE S1 2 4 fan b\nEND 4\nEND 4\n"
    expect send("c", "QUEUE {Size.largest()}\n") == "END {Size.largest()}\n"
  })
}

fn first_dues(numbers: [Int]) -> Text { numbers.map(n => "DUE S{n} 1 {n} disk r1\n").join("") }

test "the queue comes in pages, which stay in step as servers are retested" {
  with_server(() => {
    numbers = List.filled_by(1_002, i => i + 1)
    _ = send("a", numbers.map(n => "RESULT S{n} disk FAIL r1\n").join(""))
    expect send("a", "QUEUE\n") == "{first_dues(numbers[..1_000])}MORE 1000\n"

    expect send("a", "RETEST S1 2 ann\nRETEST S1001 2 ann\n") == "OPENED 2 ann\n".repeat(2)
    expect send("a", "QUEUE 1000\n") == "DUE S1002 1 1002 disk r1\nEND 1002\n"
    expect send("a", "QUEUE\n") == "{first_dues(numbers[1..1_000])}{first_dues([1_002])}END 1002\n"
  })
}
