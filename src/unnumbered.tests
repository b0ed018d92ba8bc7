// Which burn-in a result or a `VERDICT` means when it has no burn-in number.
import server/scenarios
import ./scenes { Stop, exchanger, expect_exchange, restart_between_exchanges, send, with_server }

with scenarios

test "burn-in 1 is always open, and is the one that a pass or a VERDICT means without a number" {
  with_server(() => {
    expect send("a", "VERDICT S1 1\nVERDICT S1 2\n") == "PENDING memory disk\nREFUSED 1\n"
    expect send("a", "RESULT S1 disk PASS a 1\nRESULT S1 memory PASS a\n") == "OK 1\nOK 2\n"
    expect send("a", "VERDICT S1\nVERDICT S1 1\n") == "PASSED 2 memory a\n".repeat(2)
  })
}

test "a FAIL with no number fails a cleared retest, and its repeat doesn't move it in the queue" {
  with_server(() => {
    for n in 1..=3 { expect_exchange("RESULT S{n} disk FAIL r", "OK {n}") }
    for n in 1..=2 { expect_exchange("RETEST S{n} 2 ann", "OPENED 2 ann") }
    expect_exchange("RESULT S1 disk PASS r 2", "OK 4")
    expect_exchange("CLEAR S1 2", "CLEARED 2")
    expect_exchange("RESULT S1 fan FAIL r", "OK 5")
    expect_exchange("RESULT S2 disk FAIL r", "OK 6")
    expect_exchange("RESULT S1 fan FAIL again", "OK 7")
    expect_exchange("QUEUE", "DUE S3 1 3 disk r / DUE S1 2 5 fan r / DUE S2 2 6 disk r / END 6")

    restart_between_exchanges(:clean, "fan,Disk,fan,memory")
    expect_exchange("STATUS S1", "BURNIN 2 FAILED 5 fan r")
  })
}

// ## A server that keeps failing, in stages that build on each other

fn failing_the_retest() {
  expect_exchange("RESULT Q disk FAIL r", "OK 1")
  expect_exchange("RETEST Q 2 ann", "OPENED 2 ann")
  expect_exchange("RESULT Q memory PASS r 2", "OK 2")
  expect_exchange("RESULT Q disk PASS r 2", "OK 3")
  expect_exchange("RESULT Q disk FAIL r 1", "OK 4")
  expect_exchange("STATUS Q", "BURNIN 2 PASSED 3 disk r")
  expect_exchange("RESULT Q disk FAIL old", "OK 5")
  expect_exchange("STATUS Q", "BURNIN 2 FAILED 5 disk old")
  expect_exchange("VERDICT Q", "FAILED 1 disk r")
  expect_exchange("QUEUE", "DUE Q 2 5 disk old / END 5")
  expect_exchange("CLEAR Q 2", "REFUSED 2")
}

fn sent_together() {
  requests = """
    RETEST Q 3 bob
    RESULT Q memory PASS old
    STATUS Q
    RESULT Q disk FAIL  3
    STATUS Q
    RETEST Q 4 ann
    """
  replies = """
    OPENED 3 bob
    OK 6
    BURNIN 3 PENDING memory disk
    OK 7
    BURNIN 3 FAILED 7 disk 3
    OPENED 4 ann
    """
  expect send(exchanger, "{requests}\n") == "{replies}\n"
}

fn after_restart(stop: Stop) {
  restart_between_exchanges(stop)
  expect_exchange("VERDICT Q 2", "FAILED 5 disk old")
  expect_exchange("VERDICT Q 3", "FAILED 7 disk 3")
  expect_exchange("STATUS Q", "BURNIN 4 PENDING memory disk")
  expect_exchange("REWORK", "Q / END 1")
}

test "a FAIL with no number fails whichever burn-in is current when it's run" {
  with_server(() => {
    failing_the_retest()
    sent_together()
    after_restart(each(Stop.all))
    after_restart(:clean)
  })
}
