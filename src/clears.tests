// Clearing a burn-in, through the real main. The tests of `Book.clear` are in verdicts.tests.
import server/scenarios
import ./scenes { Stop, expect_exchange, restart, restart_between_exchanges, send, with_server }

with scenarios

fn pass_on_wrong_hardware() {
  expect send("a", "RESULT S1 memory PASS a\nRESULT S1 disk PASS a\n") == "OK 1\nOK 2\n"
}

test "a failed burn-in can't be cleared, and its server stays in the queue" {
  failed_test = each("disk", "fan")
  with_server(() => {
    pass_on_wrong_hardware()
    expect send("a", "RESULT S1 {failed_test} FAIL a\nCLEAR S1 1\n") == "OK 3\nREFUSED 1\n"
    expect send("a", "RESULT S1 memory PASS b\nRESULT S1 disk PASS b\n") == "OK 4\nOK 5\n"

    restart(each(Stop.all))
    expect send("desk", "STATUS S1\nQUEUE\nREWORK\n")
      == "BURNIN 1 FAILED 3 {failed_test} a\nDUE S1 1 3 {failed_test} a\nEND 3\nS1\nEND 1\n"
  })
}

test "a CLEAR of an earlier or a later burn-in leaves the current one alone" {
  with_server(() => {
    expect send("a", "RESULT S1 disk FAIL a\nRETEST S1 2 ann\n") == "OK 1\nOPENED 2 ann\n"
    expect send("a", "RESULT S1 disk PASS a 2\nRESULT S1 memory PASS a 2\n") == "OK 2\nOK 3\n"
    expect send("a", "CLEAR S1 1\nCLEAR S1 3\n") == "REFUSED 2\nREFUSED 2\n"
    expect send("a", "VERDICT S1\nSTATUS S1\n") == "FAILED 1 disk a\nBURNIN 2 PASSED 3 memory a\n"
  })
}

test "a burn-in that was cleared can still fail, and be retested" {
  with_server(() => {
    pass_on_wrong_hardware()
    expect send("a", "CLEAR S1 1\nRESULT S1 disk FAIL b\nQUEUE\n")
      == "CLEARED 1\nOK 3\nDUE S1 1 3 disk b\nEND 3\n"
    expect send("a", "RETEST S1 2 ann\nRESULT S1 disk PASS b 2\nSTATUS S1\n")
      == "OPENED 2 ann\nOK 4\nBURNIN 2 PENDING memory\n"
  })
}

// ## Servers that are cleared and run again, in stages that build on each other

fn passed_on_the_wrong_results() {
  expect_exchange("RESULT SN1 memory PASS r1", "OK 1")
  expect_exchange("RESULT SN1 disk PASS r1", "OK 2")
  expect_exchange("RESULT SN1 thermal PASS r1", "OK 3")
  expect_exchange("RESULT SN2 memory PASS r2", "OK 4")
  expect_exchange("STATUS SN1", "BURNIN 1 PASSED 2 disk r1")
  expect_exchange("CLEAR sn1 01", "CLEARED 1")
  expect_exchange("STATUS SN1", "BURNIN 1 PENDING memory disk")
  expect_exchange("VERDICT SN1", "PENDING memory disk")
  expect_exchange("VERDICT SN2", "PENDING disk")
}

fn run_again() {
  expect_exchange("RESULT SN1 disk PASS r3", "OK 5")
  expect_exchange("VERDICT SN1", "PENDING memory")
  expect_exchange("RESULT SN1 memory PASS r3", "OK 6")
  expect_exchange("VERDICT SN1", "PASSED 6 memory r3")
}

fn unknown_unopened_and_twice() {
  expect_exchange("CLEAR SN9 1", "CLEARED 1")
  expect_exchange("CLEAR SN2 2", "REFUSED 1")
  expect_exchange("VERDICT SN2", "PENDING disk")
  expect_exchange("CLEAR SN2 1", "CLEARED 1")
  expect_exchange("RESULT SN2 disk PASS r2", "OK 7")
  expect_exchange("CLEAR SN2 1", "CLEARED 1")
  expect_exchange("VERDICT SN2", "PENDING memory disk")
}

fn second_burn_in() {
  expect_exchange("RESULT SN3 disk FAIL r1", "OK 8")
  expect_exchange("RETEST SN3 2 ann", "OPENED 2 ann")
  expect_exchange("RESULT SN3 disk PASS r1 2", "OK 9")
  expect_exchange("CLEAR SN3 2", "CLEARED 2")
  expect_exchange("RETEST SN3 2 bob", "OPENED 2 ann")
  expect_exchange("RESULT SN3 memory PASS r4 2", "OK 10")
  expect_exchange("STATUS SN3", "BURNIN 2 PENDING disk")
}

fn after_restart(stop: Stop) {
  restart_between_exchanges(stop)
  expect_exchange("VERDICT SN1", "PASSED 6 memory r3")
  expect_exchange("VERDICT SN2", "PENDING memory disk")
  expect_exchange("STATUS SN3", "BURNIN 2 PENDING disk")
}

fn with_another_test_required() {
  restart_between_exchanges(:clean, "memory,disk,thermal")
  expect_exchange("VERDICT SN1", "PENDING thermal")
  expect_exchange("RESULT SN1 thermal PASS r3", "OK 11")
  expect_exchange("VERDICT SN1", "PASSED 11 thermal r3")
}

test "a burn-in that was run on the wrong hardware is cleared, and run again" {
  with_server(() => {
    passed_on_the_wrong_results()
    run_again()
    unknown_unopened_and_twice()
    second_burn_in()
    after_restart(each(Stop.all))
    after_restart(:clean)
    with_another_test_required()
  })
}
