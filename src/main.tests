// These tests run the real main on a simulated network, disk and clock.
import server/scenarios { checkpoint, close, set_disk_fault, send_sigterm, wait, write_bytes }
import ./scenes { Stop, restart, send, with_server }

with scenarios

expect parse_plan("memory,disk,memory") is some(plan) and plan == ["memory", "disk"]

test "a list of tests with a blank or a space in it is refused" {
  expect parse_plan(each("", "memory,", "memory,,disk", "memory, disk")) is none
}

test "a server is pending until its last required test passes" {
  with_server(() => {
    expect send("technician", "VERDICT S1\n") == "PENDING memory disk\n"
    expect send("a", "RESULT S1 disk PASS a\n") == "OK 1\n"
    expect send("technician", "VERDICT S1\n") == "PENDING memory\n"
    expect send("b", "RESULT S1 memory PASS b\n") == "OK 2\n"
    expect send("technician", "VERDICT S1\n") == "PASSED 2 memory b\n"
  })
}

test "passes that arrive after a reconnection don't overturn a failure" {
  with_server(() => {
    expect send("a", "RESULT S1 memory PASS a\n") == "OK 1\n"
    close("a")
    expect send("b", "RESULT s1 disk FAIL b\n") == "OK 2\n"
    expect send("a", "RESULT S1 memory PASS a\nRESULT S1 disk PASS a\n") == "OK 3\nOK 4\n"
    expect send("technician", "VERDICT S1\nVERDICT s1\n") == "FAILED 2 disk b\nFAILED 2 disk b\n"
  })
}

test "the rework list comes in pages, which stay in step as more servers fail" {
  with_server(() => {
    serials = List.filled_by(1_000, i => "S{i}")
    _ = send("a", serials.map(serial => "RESULT {serial} disk FAIL a\n").join(""))
    expect send("technician", "REWORK\n") == "{serials.join("\n")}\nEND 1000\n"

    expect send("a", "RESULT A disk FAIL a\nRESULT S0 memory FAIL a\n") == "OK 1001\nOK 1002\n"
    expect send("technician", "REWORK\n") == "{serials.join("\n")}\nMORE 1000\n"
    expect send("technician", "REWORK 1000\n") == "A\nEND 1001\n"
    expect send("technician", "REWORK 1001\n") == "END 1001\n"
    expect send("technician", "REWORK {Size.largest()}\n") == "END 1001\n"
  })
}

test "a bad line closes its connection, and the lines after it aren't run" {
  with_server(() => {
    line = each("POST / HTTP/1.1", "", "RESULT S1 disk MAYBE a", "x".repeat(2_000))
    reply = write_bytes("a", "RESULT S1 disk PASS a\n{line}\nRESULT S1 disk PASS a\n", 1s)
    expect reply.bytes() == "OK 1\nERR bad\n"
    expect reply.is_closed()
    expect send("b", "RESULT S2 disk PASS b\n") == "OK 2\n"
  })
}

test "a node's long backlog is acknowledged in order" {
  with_server(() => {
    expect send("a", "RESULT S1 disk PASS a\n".repeat(500))
      == List.filled_by(500, i => "OK {i + 1}\n").join("")
  })
}

test "nodes that reconnect together don't each wait a round longer than the last" {
  with_server(() => {
    set_disk_fault(:slow(100ms))
    busy = net.connect("127.0.0.1", 8090)

    // This keeps every round waiting for the disk.
    busy.add("RESULT S disk PASS a\n".repeat(2_000))
    wait(200ms)

    since = checkpoint()
    replies = tasks.map_index(50, i => send("node-{i}", "RESULT S{i} disk PASS a\n"))
    expect replies.all(reply => reply.starts_with("OK "))
    expect checkpoint().at - since.at < 1_000
  })
}

test "after a restart with another list of tests, a failure stays and the rest are judged anew" {
  stop = each(Stop.all)
  with_server(() => {
    results = """
      RESULT BAD memory PASS a
      RESULT BAD disk FAIL a
      RESULT BAD thermal PASS a
      RESULT TWO memory PASS a
      RESULT TWO disk PASS a
      RESULT ONE memory PASS a
      RESULT ALL memory PASS a
      RESULT ALL disk PASS a
      RESULT ALL thermal PASS a
      """
    expect send("node", "{results}\n").ends_with("OK 9\n")

    failed = "VERDICT BAD\nREWORK\n"
    others = "VERDICT ONE\nVERDICT TWO\nVERDICT ALL\n"
    expect send("first", others) == "PENDING disk\nPASSED 5 disk a\nPASSED 8 disk a\n"

    restart(stop, "memory,disk,thermal")
    expect send("longer", failed) == "FAILED 2 disk a\nBAD\nEND 1\n"
    expect send("longer", others) == "PENDING disk thermal\nPENDING thermal\nPASSED 9 thermal a\n"

    // BAD has passed all that this list requires, and the test that it failed isn't on it.
    restart(stop, "memory")
    expect send("shorter", failed) == "FAILED 2 disk a\nBAD\nEND 1\n"
    expect send("shorter", others) == "PASSED 6 memory a\nPASSED 4 memory a\nPASSED 7 memory a\n"

    restart(stop, "memory,disk")
    expect send("again", failed) == "FAILED 2 disk a\nBAD\nEND 1\n"
    expect send("again", others) == "PENDING disk\nPASSED 5 disk a\nPASSED 8 disk a\n"
  })
}

test "a shutdown acknowledges the result that's being saved, and doesn't wait for a client" {
  with_server(() => {
    idle = net.connect("127.0.0.1", 8090)
    idle.add("VERDICT S")
    since = checkpoint()
    set_disk_fault(:slow(500ms))
    (reply, _) = tasks.all(
      () => send("a", "RESULT S1 disk FAIL a\n"),
      () => {
        wait(100ms)
        send_sigterm()
      },
    )
    expect reply == "OK 1\n"
    expect since.exit_codes() == [0]
    expect checkpoint().at - since.at < 10_000
  })
}
