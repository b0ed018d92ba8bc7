// These tests run the real main on a simulated network, disk and clock.
import server/scenarios { close, power_loss, start, write_bytes }

with scenarios

fn with_server(scenario: fn()) {
  scenarios.run(main, settings: ["--listen", "127.0.0.1:8090", "--data", "data"], scenario)
}

// Sends text on the named connection, which stays open, and returns what comes back.
fn send(connection: Str, text: Str) -> Text {
  write_bytes(connection, text, 10s).bytes().utf8_lossy()
}

test "results are numbered in the order received, even across a power failure" {
  with_server(() => {
    expect send("a", "RESULT S1 disk PASS a\nRESULT S1 memory FAIL a\r\n") == "OK 1\nOK 2\n"
    expect send("b", "RESULT S2 disk PASS b\n") == "OK 3\n"

    power_loss()
    start([])
    expect send("c", "RESULT S2 disk PASS c\n") == "OK 4\n"
  })
}

test "a line counts only once all of it has arrived" {
  with_server(() => {
    expect send("lost", "RESULT S1 disk PASS node-1") == ""
    close("lost")

    expect send("slow", "RESULT S1 di") == ""
    expect send("slow", "sk PASS node-12\n") == "OK 1\n"
  })
}

test "a bad line closes its connection, and the lines after it aren't run" {
  with_server(() => {
    line = each("POST / HTTP/1.1", "", "RESULT S1 disk MAYBE a", "x".repeat(2_000))
    reply = write_bytes("a", "RESULT S1 disk PASS a\n{line}\nRESULT S1 disk PASS a\n", 1s)
    expect reply.bytes() == "OK 1\nERR bad\n"
    expect reply.is_closed()
    expect send("b", "RESULT S2 disk PASS b\n") == "OK 2\n"
  })
}
