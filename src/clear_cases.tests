// The cases of the ticket that added CLEAR, in its order.
import server/scenarios { close, write_bytes }
import ./scenes { Stop, expect_exchange, restart, with_server }

with scenarios

fn passed_on_the_wrong_results() {
  expect_exchange("RESULT SN1 memory PASS r1", "OK 1")
  expect_exchange("RESULT SN1 disk PASS r1", "OK 2")
  expect_exchange("RESULT SN1 thermal PASS r1", "OK 3")
  expect_exchange("RESULT SN2 memory PASS r2", "OK 4")
  expect_exchange("STATUS SN1", "BURNIN 1 PASSED 2 disk r1")
  expect_exchange("CLEAR sn1 01", "CLEARED 1")
  expect_exchange("STATUS SN1", "BURNIN 1 PENDING memory disk")
  expect_exchange("VERDICT SN1", "PENDING memory disk")
  expect_exchange("VERDICT SN2", "PENDING disk")
}

fn run_again() {
  expect_exchange("RESULT SN1 disk PASS r3", "OK 5")
  expect_exchange("VERDICT SN1", "PENDING memory")
  expect_exchange("RESULT SN1 memory PASS r3", "OK 6")
  expect_exchange("VERDICT SN1", "PASSED 6 memory r3")
}

fn unknown_unopened_and_twice() {
  expect_exchange("CLEAR SN9 1", "CLEARED 1")
  expect_exchange("CLEAR SN2 2", "REFUSED 1")
  expect_exchange("VERDICT SN2", "PENDING disk")
  expect_exchange("CLEAR SN2 1", "CLEARED 1")
  expect_exchange("RESULT SN2 disk PASS r2", "OK 7")
  expect_exchange("CLEAR SN2 1", "CLEARED 1")
  expect_exchange("VERDICT SN2", "PENDING memory disk")
}

fn second_burn_in() {
  expect_exchange("RESULT SN3 disk FAIL r1", "OK 8")
  expect_exchange("RETEST SN3 2 ann", "OPENED 2 ann")
  expect_exchange("RESULT SN3 disk PASS r1 2", "OK 9")
  expect_exchange("CLEAR SN3 2", "CLEARED 2")
  expect_exchange("RETEST SN3 2 bob", "OPENED 2 ann")
  expect_exchange("RESULT SN3 memory PASS r4 2", "OK 10")
  expect_exchange("STATUS SN3", "BURNIN 2 PENDING disk")
}

fn after_restart(stop: Stop) {
  close("first")
  restart(stop)
  expect_exchange("VERDICT SN1", "PASSED 6 memory r3")
  expect_exchange("VERDICT SN2", "PENDING memory disk")
  expect_exchange("STATUS SN3", "BURNIN 2 PENDING disk")
}

fn with_another_test_required() {
  close("first")
  restart(:clean, "memory,disk,thermal")
  expect_exchange("VERDICT SN1", "PENDING thermal")
  expect_exchange("RESULT SN1 thermal PASS r3", "OK 11")
  expect_exchange("VERDICT SN1", "PASSED 11 thermal r3")
}

fn bad_lines() {
  lines: List<Text> = ["CLEAR SN1", "CLEAR SN1 0", "CLEAR SN1 1000", "CLEAR SN1 1 ann"]
  for index, line in lines {
    reply = write_bytes("bad-{index}", "{line}\n", 1s)
    expect reply.bytes() == "ERR bad\n" and reply.is_closed()
  }
}

test "a burn-in that was run on the wrong hardware is cleared, and run again" {
  with_server(() => {
    passed_on_the_wrong_results()
    run_again()
    unknown_unopened_and_twice()
    second_burn_in()
    after_restart(each(Stop.all))
    after_restart(:clean)
    with_another_test_required()
    bad_lines()
  })
}
