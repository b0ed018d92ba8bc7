// Nothing is acknowledged until it's saved, and nothing that was acknowledged is lost.
import tasks
import server/scenarios {
  checkpoint, power_loss, send_sigterm, set_disk_fault, start, wait, write_bytes,
}
import ./scenes { restart, send, with_server }

with scenarios

test "results are numbered in the order received, even across a power failure" {
  with_server(() => {
    expect send("a", "RESULT S1 disk PASS a\nRESULT S1 memory FAIL a\r\n") == "OK 1\nOK 2\n"
    expect send("b", "RESULT S2 disk PASS b\n") == "OK 3\n"

    power_loss()
    start([])
    expect send("c", "RESULT S2 disk PASS c\n") == "OK 4\n"
  })
}

// ## A full disk

// Sends the requests while the disk is full, runs `while_full`, and then gives the disk room again.
fn expect_down_on_full_disk(requests: Str, while_full: fn()) {
  set_disk_fault(:full)
  since = checkpoint()
  reply = write_bytes("unsaved", requests, 1m)
  expect reply.bytes() == "ERR down\n" and reply.is_closed()
  expect since.was_logged("can't serve a request: ")
  while_full()

  set_disk_fault(:ok)
  wait(10s)
}

test "a result that can't be saved isn't acknowledged, and can be sent again" {
  with_server(() => {
    expect send("a", "RESULT S1 disk PASS a\n") == "OK 1\n"
    expect_down_on_full_disk("RESULT S1 memory FAIL a\nRESULT S1 memory PASS a\n", () => {
      expect send("desk", "VERDICT S1\n") == "PENDING memory\n"
    })

    expect send("a-again", "RESULT S1 memory FAIL a\n") == "OK 2\n"
    expect send("desk", "VERDICT S1\n") == "FAILED 2 memory a\n"
  })
}

test "an opening that can't be saved isn't acknowledged, and can be sent again" {
  with_server(() => {
    expect send("a", "RESULT S1 disk FAIL a\n") == "OK 1\n"
    expect_down_on_full_disk("RETEST S1 2 ann\n", () => {
      expect send("bob", "VERDICT S1 2\n") == "REFUSED 1\n"
      expect send("bob", "STATUS S1\n") == "BURNIN 1 FAILED 1 disk a\n"
      expect send("bob", "QUEUE\n") == "DUE S1 1 1 disk a\nEND 1\n"
    })

    expect send("bob", "RETEST S1 2 bob\n") == "OPENED 2 bob\n"
  })
}

test "a clearing that can't be saved isn't acknowledged, and can be sent again" {
  with_server(() => {
    expect send("a", "RESULT S1 memory PASS a\nRESULT S1 disk PASS a\n") == "OK 1\nOK 2\n"
    expect_down_on_full_disk("CLEAR S1 {each(1, 2)}\n", () => {
      expect send("desk", "STATUS S1\n") == "BURNIN 1 PASSED 2 disk a\n"
    })

    expect send("bob", "CLEAR S1 1\nSTATUS S1\n") == "CLEARED 1\nBURNIN 1 PENDING memory disk\n"
  })
}

// ## Any fault

// Sends a change and a question at once, restarts the collector, and returns both replies. The test
// runs many times, each with another fault: a crash, a power loss, a full disk or a failed sync, at
// each write in turn.
fn race_through_any_fault(change: Str, question: Str) -> (Text, Text) {
  simulate(() => {
    replies = tasks.all(() => send("changer", change), () => send("asker", question))
    send_sigterm()  // This takes a snapshot, which can fail too.
    start([])
    replies
  })
}

test "whatever fails, a failure that was acknowledged or seen is never overturned" {
  with_server(() => {
    expect send("a", "RESULT S1 memory PASS a\n") == "OK 1\n"
    (acknowledgment, seen) = race_through_any_fault("RESULT S1 disk FAIL b\n", "VERDICT S1\n")
    late_pass = send("c", "RESULT S1 disk PASS c\n")
    restart(:power_failure)

    outcome = (late_pass, send("after", "VERDICT S1\nREWORK\n"))
    was_saved = outcome == ("OK 3\n", "FAILED 2 disk b\nS1\nEND 1\n")
    was_dropped = outcome == ("OK 2\n", "PASSED 2 disk c\nEND 0\n")
    was_told = acknowledgment.starts_with("OK") or seen.starts_with("FAILED")
    expect was_saved or (was_dropped and not was_told)
  })
}

test "whatever fails, an opening that was acknowledged or seen is never lost" {
  with_server(() => {
    expect send("a", "RESULT S1 disk FAIL a\n") == "OK 1\n"
    (acknowledgment, seen) = race_through_any_fault("RETEST S1 2 ann\n", "VERDICT S1 2\n")
    restart(:power_failure)

    reply = send("bob", "RETEST S1 2 bob\n")
    was_told = acknowledgment.starts_with("OPENED") or seen.starts_with("PENDING")
    expect reply == "OPENED 2 ann\n" or (reply == "OPENED 2 bob\n" and not was_told)
  })
}

test "whatever fails, a clearing that was acknowledged or seen is never lost" {
  with_server(() => {
    expect send("a", "RESULT S1 memory PASS a\nRESULT S1 disk PASS a\n") == "OK 1\nOK 2\n"
    (acknowledgment, seen) = race_through_any_fault("CLEAR S1 1\n", "VERDICT S1\n")
    restart(:power_failure)

    verdict = send("after", "VERDICT S1\n")
    was_told = acknowledgment.starts_with("CLEARED") or seen.starts_with("PENDING")
    expect verdict == "PENDING memory disk\n" or (verdict == "PASSED 2 disk a\n" and not was_told)
  })
}

// ## A connection's results are saved in order

// The node has to resend whatever wasn't acknowledged, but a technician may ask before it does.
fn expect_no_pass_overtakes_failure(faults: Str) {
  with_server(() => {
    results = "RESULT S1 memory PASS a\nRESULT S1 disk FAIL a\nRESULT S1 disk PASS a\n"
    _ = simulate(replay: faults, () => send("node", results))
    verdict = send("technician", "VERDICT S1\n")
    expect verdict is "PENDING memory disk\n" | "PENDING disk\n" | "FAILED 2 disk a\n"
  })
}

test "whatever fails, a pass is never saved without the failure that was sent before it" {
  expect_no_pass_overtakes_failure("")
}

test "a disk error in the middle of a batch doesn't let a pass overtake a failure" {
  expect_no_pass_overtakes_failure(
    "error(Disk.write_at, 1, failed(other)), error(Disk.sync, 1, failed(other))"
  )
}
