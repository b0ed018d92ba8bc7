// A collector that started without the failures on record would pass servers that have failed. So
// when it can't be sure of its data, it mustn't start at all, and a stop has to leave data that
// loads. A stop's effect on slow clients is in slow_clients.tests.
import net
import tasks
import server/scenarios {
  checkpoint, kill, read_file_bytes, remove_file, send_sigterm, set_disk_fault, start, start_build,
  start_command, wait, write_file,
}
import ./main
import ./scenes { arguments, send, with_server }

with scenarios

const usual_command: Str = "--listen 127.0.0.1:8090 --data data --tests memory,disk"

// Runs a command that should stop before it listens, and returns its exit code.
fn exit_code_of(command: Str) -> Int? {
  process = start_command(command)
  exit_code = process.wait_for_exit(1m)
  expect process.stdout() == ""
  exit_code
}

fn record_failure() {
  expect send("node", "RESULT BROKEN disk FAIL a\nRESULT BROKEN disk PASS a\n") == "OK 1\nOK 2\n"
}

fn expect_failure_on_record() {
  expect send("technician", "VERDICT BROKEN\n") == "FAILED 1 disk a\n"
}

// ## Starting

test "a bad list of tests stops the start with exit code 2" {
  scenarios.run(main.main, autostart: false, () => {
    tests = each("", "--tests ''", "--tests memory,", "--tests 'memory, disk'")
    expect exit_code_of("--listen 127.0.0.1:8090 --data data {tests}") == 2
  })
}

// If the last one won, a server could pass without some of the tests that the operator named.
test "an option that's given twice stops the start with exit code 2" {
  scenarios.run(main.main, autostart: false, () => {
    again = each("--tests thermal", "--tests=thermal", "--data other", "--listen 127.0.0.1:8099")
    expect exit_code_of("{usual_command} {again}") == 2
  })
}

test "DATA_THERE=1 refuses a folder that's empty or missing, and accepts the one with the data" {
  with_server(() => {
    record_failure()
    send_sigterm()

    write_file("empty/file", "")
    remove_file("empty/file")

    // The second try shows that the first left nothing that could be taken for data.
    folder = each("empty", "mistyped")
    for _ in 0..2 {
      expect exit_code_of("DATA_THERE=1 --listen 127.0.0.1:8090 --data {folder} --tests disk") == 2
    }

    start(["DATA_THERE=1"])
    expect_failure_on_record()
  })
}

test "data that's in use stops a second collector with exit code 3, and the first goes on" {
  with_server(() => {
    record_failure()
    expect exit_code_of("--listen 127.0.0.1:8099 --data data --tests memory,disk") == 3
    expect send("node", "RESULT OTHER disk PASS a\n") == "OK 3\n"

    kill()
    start([])
    expect_failure_on_record()
  })
}

// Returns the path and the contents of the data file that has this text in it.
fn file_containing(text: Str) -> (Text, List<u8>) {
  for number in 0..2 {
    path = "data/state_machine.{number}"
    if read_file_bytes(path) is some(contents) and contents.contains(text) {
      return (path, contents)
    }
  }

  panic("no data file has that text")
}

test "damaged data stops the start with exit code 4, and loads again once it's restored" {
  with_server(() => {
    record_failure()

    // This leaves the failure in a snapshot or in the log.
    if each(true, false) { send_sigterm() } else { kill() }

    (path, intact) = file_containing("BROKEN")
    write_file(path, intact.replace("BROKEN", "BROKEM"))
    expect exit_code_of(usual_command) == 4

    write_file(path, intact)
    start([])
    expect_failure_on_record()
  })
}

// README.md gives this limit, and these signs of it.
test "damage to the last sync before a kill drops the rest of that sync, and says so" {
  with_server(() => {
    expect send("node", "RESULT S0 memory PASS a\nRESULT S0 disk PASS a\n") == "OK 1\nOK 2\n"

    // `send` would go on listening for long enough that the sync was marked as complete.
    socket = net.connect("127.0.0.1", 8090)
    socket.add(List.filled_by(20, i => "RESULT S{i} disk FAIL node{i}\n").join(""))
    expect socket.next() is some(replies) and replies.ends_with("OK 22\n")
    kill()

    (path, intact) = file_containing("node19")
    write_file(path, intact.replace("node19", "mode19"))
    since = checkpoint()
    start([])
    expect since.was_logged("weren't complete lines, so they're being removed")
    expect read_file_bytes("data/state_machine.torn") is some(torn) and torn.contains("node0")
    expect send("after", "STATUS S0\nQUEUE\nRESULT X fan PASS a\n")
      == "BURNIN 1 PASSED 2 disk a\nEND 0\nOK 3\n"
  })
}

// ## Stopping

test "a shutdown acknowledges the result that's being saved, and doesn't wait for a client" {
  with_server(() => {
    idle = net.connect("127.0.0.1", 8090)
    idle.add("VERDICT S")
    since = checkpoint()
    set_disk_fault(:slow(500ms))
    (reply, _) = tasks.all(
      () => send("a", "RESULT S1 disk FAIL a\n"),
      () => {
        wait(100ms)
        send_sigterm()
      },
    )
    expect reply == "OK 1\n"
    expect since.exit_codes() == [0]
    expect checkpoint().at - since.at < 10_000
  })
}

test "after a crash only the same build loads the data, and after a clean stop any build does" {
  with_server(() => {
    record_failure()
    kill()

    since = checkpoint()
    start_build(1, [])
    expect since.exit_codes() == [2]

    start_build(0, [])
    send_sigterm()
    start_build(1, [])
    expect_failure_on_record()
  })
}

type SyncSeconds = Int where 0 <= it <= 60

test "a clean stop leaves data that any build loads, however slow the disk" (drawn: SyncSeconds) {
  sync_time = each(25s, 1s * drawn)
  scenarios.run(main.main, autostart: false, () => {
    collector = start_command(usual_command)
    wait(1s)
    record_failure()

    // `send_sigterm` would kill it after 30 s.
    set_disk_fault(:slow(sync_time))
    collector.signal(:term)
    expect collector.wait_for_exit(1h) == 0

    set_disk_fault(:ok)
    start_build(1, arguments("memory,disk"))
    expect_failure_on_record()
  })
}

test "a stop doesn't wait for a snapshot that the disk refuses, and loses nothing" {
  with_server(() => {
    record_failure()
    since = checkpoint()
    set_disk_fault(each(scenarios.DiskFault.full, :error))
    send_sigterm()
    expect since.exit_codes() == [0]

    // Stopping the same build again, once the disk works, lets another take over.
    set_disk_fault(:ok)
    start([])
    send_sigterm()
    start_build(1, [])
    expect_failure_on_record()
  })
}
