// The cases of the ticket that added retests, in its order. Its case 8 is the test of the queue's
// pages in retests.tests.
import server/scenarios { close, write_bytes }
import ./scenes { Stop, expect_exchange, restart, send, with_server }

with scenarios

fn first_burn_in() {
  expect_exchange("RESULT SN1 memory PASS r1", "OK 1")
  expect_exchange("RESULT SN1 disk FAIL r1", "OK 2")
  expect_exchange("RESULT SN2 memory FAIL r2 1", "OK 3")
  expect_exchange("STATUS sn1", "BURNIN 1 FAILED 2 disk r1")
  expect_exchange("STATUS SN3", "BURNIN 1 PENDING memory disk")
  expect_exchange("QUEUE", "DUE SN1 1 2 disk r1 / DUE SN2 1 3 memory r2 / END 3")
}

fn opening_the_second() {
  expect_exchange("RETEST SN3 2 ann", "REFUSED 1")
  expect_exchange("RETEST SN1 1 ann", "REFUSED 1")
  expect_exchange("RETEST SN1 3 ann", "REFUSED 1")
  expect_exchange("VERDICT SN1 2", "REFUSED 1")
  expect_exchange("RETEST sn1 2 ann", "OPENED 2 ann")
  expect_exchange("RETEST SN1 2 bob", "OPENED 2 ann")
  expect_exchange("RETEST SN1 3 bob", "REFUSED 2")
  expect_exchange("QUEUE", "DUE SN2 1 3 memory r2 / END 3")
}

fn late_results() {
  expect_exchange("RESULT SN1 disk PASS r1", "OK 4")
  expect_exchange("RESULT SN1 memory FAIL r1 1", "OK 5")
  expect_exchange("STATUS SN1", "BURNIN 2 PENDING memory disk")
  expect_exchange("RESULT SN1 disk PASS r3 2", "OK 6")
  expect_exchange("RESULT SN1 memory PASS r3 2", "OK 7")
  expect_exchange("STATUS SN1", "BURNIN 2 PASSED 7 memory r3")
  expect_exchange("VERDICT SN1 2", "PASSED 7 memory r3")
  expect_exchange("VERDICT SN1", "FAILED 2 disk r1")
  expect_exchange("RETEST SN1 3 ann", "REFUSED 2")
}

fn failing_again() {
  expect_exchange("RESULT SN1 fan FAIL r3 2", "OK 8")
  expect_exchange("RETEST SN1 2 ann", "OPENED 2 ann")
  expect_exchange("STATUS SN1", "BURNIN 2 FAILED 8 fan r3")
  expect_exchange("QUEUE", "DUE SN2 1 3 memory r2 / DUE SN1 2 8 fan r3 / END 8")
  expect_exchange("QUEUE 3", "DUE SN1 2 8 fan r3 / END 8")
  expect_exchange("QUEUE 20", "END 20")
  expect_exchange("REWORK", "SN1 / SN2 / END 2")
}

fn result_before_its_opening() {
  lines = "RESULT SN3 memory PASS r2\nRESULT SN2 disk FAIL r2 2\nRESULT SN3 disk PASS r2\n"
  reply = write_bytes("second", lines, 1s)
  expect reply.bytes() == "OK 9\nERR unopened\n" and reply.is_closed()
  expect send("first", "VERDICT SN3\nRETEST SN2 2 bob\nRESULT SN2 disk PASS r2 2\n")
    == "PENDING disk\nOPENED 2 bob\nOK 10\n"
}

fn after_restart(stop: Stop) {
  close("first")
  restart(stop)
  expect_exchange("STATUS SN2", "BURNIN 2 PENDING memory")
  expect_exchange("RETEST SN2 2 ann", "OPENED 2 bob")
  expect_exchange("QUEUE", "DUE SN1 2 8 fan r3 / END 8")
}

fn bad_lines() {
  lines: List<Text> = [
    "RESULT SN1 disk PASS r1 0",
    "VERDICT SN1 1000",
    "RETEST SN1 3",
    "STATUS SN1 2",
    "QUEUE -1",
  ]
  for index, line in lines {
    reply = write_bytes("bad-{index}", "{line}\n", 1s)
    expect reply.bytes() == "ERR bad\n" and reply.is_closed()
  }
}

test "a server fails, is retested, passes and fails again" {
  with_server(() => {
    first_burn_in()
    opening_the_second()
    late_results()
    failing_again()
    result_before_its_opening()
    after_restart(each(Stop.all))
    after_restart(:clean)
    bad_lines()
  })
}
