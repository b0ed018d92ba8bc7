// How a failed server gets another burn-in, and what `STATUS` then says.
import server/scenarios { write_bytes }
import ./scenes {
  Stop, exchanger, expect_exchange, restart, restart_between_exchanges, send, with_server,
}

with scenarios

test "a burn-in opens only after the one before it has failed, and starts with no results" {
  with_server(() => {
    expect send("a", "RETEST S1 2 ann\n") == "REFUSED 1\n"
    expect send("a", "RESULT S1 disk PASS a\nRESULT S1 memory PASS a\n") == "OK 1\nOK 2\n"
    expect send("a", "RETEST S1 2 ann\n") == "REFUSED 1\n"
    expect write_bytes("early", "RESULT S1 disk PASS a 2\n", 1s).bytes() == "ERR unopened\n"

    expect send("a", "RESULT S1 fan FAIL a\nRETEST S1 2 FAIL\n") == "OK 3\nOPENED 2 FAIL\n"
    expect send("a", "VERDICT S1 2\nVERDICT S1\n") == "PENDING memory disk\nFAILED 3 fan a\n"
    expect send("a", "VERDICT S2 2\nREWORK\n") == "REFUSED 1\nS1\nEND 1\n"
  })
}

test "STATUS gives the current burn-in's verdict, which an earlier one's results don't touch" {
  with_server(() => {
    expect send("desk", "STATUS s1\n") == "BURNIN 1 PENDING memory disk\n"
    expect send("a", "RESULT S1 disk FAIL a\n") == "OK 1\n"
    expect send("desk", "STATUS s1\n") == "BURNIN 1 FAILED 1 disk a\n"

    expect send("a", "RETEST S1 2 ann\nRESULT S1 disk PASS a\n") == "OPENED 2 ann\nOK 2\n"
    expect send("desk", "STATUS s1\n") == "BURNIN 2 PENDING memory disk\n"

    expect send("b", "RESULT S1 disk PASS b 2\nRESULT S1 memory PASS b 2\n") == "OK 3\nOK 4\n"
    expect send("a", "RESULT S1 memory FAIL a 1\n") == "OK 5\n"
    expect send("desk", "STATUS s1\n") == "BURNIN 2 PASSED 4 memory b\n"

    restart(each(Stop.all), "memory,disk,fan")
    expect send("after", "STATUS s1\n") == "BURNIN 2 PENDING fan\n"
  })
}

test "a server can have 999 burn-ins, and each keeps its verdict and its technician" {
  stop = each(Stop.all)
  with_server(() => {
    var lines = "", replies = "", questions = "", answers = ""
    for number in 2..=999 {
      lines.add("RESULT S1 disk FAIL a {number - 1}\nRETEST S1 {number} t{number}\n")
      replies.add("OK {number - 1}\nOPENED {number} t{number}\n")
      questions.add("VERDICT S1 {number - 1}\nRETEST S1 {number} late\n")
      answers.add("FAILED {number - 1} disk a\nOPENED {number} t{number}\n")
    }

    expect send("a", lines) == replies
    expect send("a", "RESULT S1 disk FAIL a 999\nRETEST S1 1000 ann\n") == "OK 999\nERR bad\n"

    restart(stop)
    expect send("b", questions) == answers
    expect send("b", "VERDICT S1 999\nREWORK\n") == "FAILED 999 disk a\nS1\nEND 1\n"
    expect send("b", "QUEUE\n") == "DUE S1 999 999 disk a\nEND 999\n"
  })
}

// ## A server from its first failure to its second, in stages that build on each other

fn first_burn_in() {
  expect_exchange("RESULT SN1 memory PASS r1", "OK 1")
  expect_exchange("RESULT SN1 disk FAIL r1", "OK 2")
  expect_exchange("RESULT SN2 memory FAIL r2 1", "OK 3")
  expect_exchange("STATUS sn1", "BURNIN 1 FAILED 2 disk r1")
  expect_exchange("STATUS SN3", "BURNIN 1 PENDING memory disk")
  expect_exchange("QUEUE", "DUE SN1 1 2 disk r1 / DUE SN2 1 3 memory r2 / END 3")
}

fn opening_the_second() {
  expect_exchange("RETEST SN3 2 ann", "REFUSED 1")
  expect_exchange("RETEST SN1 1 ann", "REFUSED 1")
  expect_exchange("RETEST SN1 3 ann", "REFUSED 1")
  expect_exchange("VERDICT SN1 2", "REFUSED 1")
  expect_exchange("RETEST sn1 2 ann", "OPENED 2 ann")
  expect_exchange("RETEST SN1 2 bob", "OPENED 2 ann")
  expect_exchange("RETEST SN1 3 bob", "REFUSED 2")
  expect_exchange("QUEUE", "DUE SN2 1 3 memory r2 / END 3")
}

fn late_results() {
  expect_exchange("RESULT SN1 disk PASS r1", "OK 4")
  expect_exchange("RESULT SN1 memory FAIL r1 1", "OK 5")
  expect_exchange("STATUS SN1", "BURNIN 2 PENDING memory disk")
  expect_exchange("RESULT SN1 disk PASS r3 2", "OK 6")
  expect_exchange("RESULT SN1 memory PASS r3 2", "OK 7")
  expect_exchange("STATUS SN1", "BURNIN 2 PASSED 7 memory r3")
  expect_exchange("VERDICT SN1 2", "PASSED 7 memory r3")
  expect_exchange("VERDICT SN1", "FAILED 2 disk r1")
  expect_exchange("RETEST SN1 3 ann", "REFUSED 2")
}

fn failing_again() {
  expect_exchange("RESULT SN1 fan FAIL r3 2", "OK 8")
  expect_exchange("RETEST SN1 2 ann", "OPENED 2 ann")
  expect_exchange("STATUS SN1", "BURNIN 2 FAILED 8 fan r3")
  expect_exchange("QUEUE", "DUE SN2 1 3 memory r2 / DUE SN1 2 8 fan r3 / END 8")
  expect_exchange("QUEUE 3", "DUE SN1 2 8 fan r3 / END 8")
  expect_exchange("QUEUE 20", "END 20")
  expect_exchange("REWORK", "SN1 / SN2 / END 2")
}

fn result_before_its_opening() {
  lines = "RESULT SN3 memory PASS r2\nRESULT SN2 disk FAIL r2 2\nRESULT SN3 disk PASS r2\n"
  reply = write_bytes("second", lines, 1s)
  expect reply.bytes() == "OK 9\nERR unopened\n" and reply.is_closed()
  expect send(exchanger, "VERDICT SN3\nRETEST SN2 2 bob\nRESULT SN2 disk PASS r2 2\n")
    == "PENDING disk\nOPENED 2 bob\nOK 10\n"
}

fn after_restart(stop: Stop) {
  restart_between_exchanges(stop)
  expect_exchange("STATUS SN2", "BURNIN 2 PENDING memory")
  expect_exchange("RETEST SN2 2 ann", "OPENED 2 bob")
  expect_exchange("QUEUE", "DUE SN1 2 8 fan r3 / END 8")
}

test "a server fails, is retested, passes and fails again" {
  with_server(() => {
    first_burn_in()
    opening_the_second()
    late_results()
    failing_again()
    result_before_its_opening()
    after_restart(each(Stop.all))
    after_restart(:clean)
  })
}
