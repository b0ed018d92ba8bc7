// Clearing a burn-in, through the real main.
import server/scenarios
import ./scenes { Stop, restart, send, with_server }

with scenarios

fn pass_on_wrong_hardware() {
  expect send("a", "RESULT S1 memory PASS a\nRESULT S1 disk PASS a\n") == "OK 1\nOK 2\n"
}

test "a failed burn-in can't be cleared, and its server stays in the queue" {
  failed_test = each("disk", "fan")
  with_server(() => {
    pass_on_wrong_hardware()
    expect send("a", "RESULT S1 {failed_test} FAIL a\nCLEAR S1 1\n") == "OK 3\nREFUSED 1\n"
    expect send("a", "RESULT S1 memory PASS b\nRESULT S1 disk PASS b\n") == "OK 4\nOK 5\n"

    restart(each(Stop.all))
    expect send("desk", "STATUS S1\nQUEUE\nREWORK\n")
      == "BURNIN 1 FAILED 3 {failed_test} a\nDUE S1 1 3 {failed_test} a\nEND 3\nS1\nEND 1\n"
  })
}

test "a CLEAR of an earlier or a later burn-in leaves the current one alone" {
  with_server(() => {
    expect send("a", "RESULT S1 disk FAIL a\nRETEST S1 2 ann\n") == "OK 1\nOPENED 2 ann\n"
    expect send("a", "RESULT S1 disk PASS a 2\nRESULT S1 memory PASS a 2\n") == "OK 2\nOK 3\n"
    expect send("a", "CLEAR S1 1\nCLEAR S1 3\n") == "REFUSED 2\nREFUSED 2\n"
    expect send("a", "VERDICT S1\nSTATUS S1\n") == "FAILED 1 disk a\nBURNIN 2 PASSED 3 memory a\n"
  })
}

test "a burn-in that was cleared can still fail, and be retested" {
  with_server(() => {
    pass_on_wrong_hardware()
    expect send("a", "CLEAR S1 1\nRESULT S1 disk FAIL b\nQUEUE\n")
      == "CLEARED 1\nOK 3\nDUE S1 1 3 disk b\nEND 3\n"
    expect send("a", "RETEST S1 2 ann\nRESULT S1 disk PASS b 2\nSTATUS S1\n")
      == "OPENED 2 ann\nOK 4\nBURNIN 2 PENDING memory\n"
  })
}
