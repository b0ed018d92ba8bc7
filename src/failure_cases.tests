// The cases of the ticket about failures that went unseen, in its order. Its case 6 is
// test/slow-reader.stet, and its case 7 is with the other old data in startup.tests.
import server/scenarios { checkpoint, close }
import ./scenes { Stop, expect_exchange, is_printable, restart, send, send_and_finish, with_server }

with scenarios

fn failing_the_retest() {
  expect_exchange("RESULT Q disk FAIL r", "OK 1")
  expect_exchange("RETEST Q 2 ann", "OPENED 2 ann")
  expect_exchange("RESULT Q memory PASS r 2", "OK 2")
  expect_exchange("RESULT Q disk PASS r 2", "OK 3")
  expect_exchange("RESULT Q disk FAIL r 1", "OK 4")
  expect_exchange("STATUS Q", "BURNIN 2 PASSED 3 disk r")
  expect_exchange("RESULT Q disk FAIL old", "OK 5")
  expect_exchange("STATUS Q", "BURNIN 2 FAILED 5 disk old")
  expect_exchange("VERDICT Q", "FAILED 1 disk r")
  expect_exchange("QUEUE", "DUE Q 2 5 disk old / END 5")
  expect_exchange("CLEAR Q 2", "REFUSED 2")
}

fn sent_together() {
  requests = """
    RETEST Q 3 bob
    RESULT Q memory PASS old
    STATUS Q
    RESULT Q disk FAIL  3
    STATUS Q
    RETEST Q 4 ann
    """
  replies = """
    OPENED 3 bob
    OK 6
    BURNIN 3 PENDING memory disk
    OK 7
    BURNIN 3 FAILED 7 disk 3
    OPENED 4 ann
    """
  expect send("first", "{requests}\n") == "{replies}\n"
}

fn after_restart(stop: Stop) {
  close("first")
  restart(stop)
  expect_exchange("VERDICT Q 2", "FAILED 5 disk old")
  expect_exchange("VERDICT Q 3", "FAILED 7 disk 3")
  expect_exchange("STATUS Q", "BURNIN 4 PENDING memory disk")
  expect_exchange("REWORK", "Q / END 1")
}

fn expect_one_log_line(since: scenarios.Checkpoint, error: Str, refused: Str) {
  expect since.log_lines() is [line]
    and is_printable(line)
    and [error, "127.0.0.1", refused].all(part => line.contains(part))
}

fn refused_failures() {
  for (node, error) in [("räck", "ERR bad"), ("r 2", "ERR unopened")] {
    since = checkpoint()
    expect send("refused", "RESULT SN1 disk FAIL {node}\n") == "{error}\n"
    expect_one_log_line(since, error, "RESULT SN1 disk FAIL r")
  }

  since = checkpoint()
  expect send("asker", "VERDICT SN1 2\n") == "REFUSED 1\n"
  expect since.log_lines().is_empty()
}

fn last_line_with_no_ending() {
  since = checkpoint()
  expect send_and_finish("RESULT N memory PASS r\nRESULT N disk PASS r\nRESULT N disk FAIL r")
    == "OK 8\nOK 9\nERR bad\n"
  expect send_and_finish("STATUS N\n") == "BURNIN 1 PASSED 9 disk r\n"
  expect_one_log_line(since, "ERR bad", "RESULT N disk FAIL r")
}

test "no failure goes unseen" {
  with_server(() => {
    failing_the_retest()
    sent_together()
    after_restart(each(Stop.all))
    after_restart(:clean)
    refused_failures()
    last_line_with_no_ending()
  })
}
