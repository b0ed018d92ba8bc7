// The two lists of failed servers, and their pages.
import server/scenarios
import ./scenes { Stop, restart, send, with_server }

with scenarios

test "the rework list comes in pages, which stay in step as more servers fail" {
  with_server(() => {
    serials = List.filled_by(1_000, i => "S{i}")
    _ = send("a", serials.map(serial => "RESULT {serial} disk FAIL a\n").join(""))
    expect send("technician", "REWORK\n") == "{serials.join("\n")}\nEND 1000\n"

    expect send("a", "RESULT A disk FAIL a\nRESULT S0 memory FAIL a\n") == "OK 1001\nOK 1002\n"
    expect send("technician", "REWORK\n") == "{serials.join("\n")}\nMORE 1000\n"
    expect send("technician", "REWORK 1000\n") == "A\nEND 1001\n"
    expect send("technician", "REWORK 1001\n") == "END 1001\n"
    expect send("technician", "REWORK {Size.largest()}\n") == "END 1001\n"
  })
}

test "a server leaves the queue when it's retested, and joins at the end if it fails again" {
  stop = each(Stop.all)
  with_server(() => {
    expect send("a", "QUEUE\nRESULT S1 disk FAIL a\nRESULT S2 fan FAIL a\n")
      == "END 0\nOK 1\nOK 2\n"
    expect send("a", "RETEST S1 2 ann\nRESULT S1 memory FAIL a 1\n") == "OPENED 2 ann\nOK 3\n"
    restart(stop)
    expect send("b", "QUEUE\n") == "DUE S2 1 2 fan a\nEND 2\n"

    expect send("b", "RESULT S1 fan FAIL b 2\nRESULT S2 disk FAIL b\n") == "OK 4\nOK 5\n"
    restart(stop)
    expect send("c", "QUEUE\n") == "DUE S2 1 2 fan a\nDUE S1 2 4 fan b\nEND 4\n"
    expect send("c", "QUEUE 2\nQUEUE 4\n") == "DUE S1 2 4 fan b\nEND 4\nEND 4\n"
    expect send("c", "QUEUE {Size.largest()}\n") == "END {Size.largest()}\n"
  })
}

fn first_dues(numbers: [Int]) -> Text { numbers.map(n => "DUE S{n} 1 {n} disk r1\n").join("") }

test "the queue comes in pages, which stay in step as servers are retested" {
  with_server(() => {
    numbers = List.filled_by(1_002, i => i + 1)
    _ = send("a", numbers.map(n => "RESULT S{n} disk FAIL r1\n").join(""))
    expect send("a", "QUEUE\n") == "{first_dues(numbers[..1_000])}MORE 1000\n"

    expect send("a", "RETEST S1 2 ann\nRETEST S1001 2 ann\n") == "OPENED 2 ann\n".repeat(2)
    expect send("a", "QUEUE 1000\n") == "DUE S1002 1 1002 disk r1\nEND 1002\n"
    expect send("a", "QUEUE\n") == "{first_dues(numbers[1..1_000])}{first_dues([1_002])}END 1002\n"
  })
}
