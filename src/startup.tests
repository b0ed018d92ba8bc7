// A collector that started without the failures on record would pass servers that have failed. So
// when it can't be sure of its data, it mustn't start at all.
import codec
import net
import server/scenarios {
  checkpoint, kill, read_file_bytes, remove_file, send_sigterm, set_disk_fault, start, start_build,
  start_command, wait, write_file,
}
import ./main
import ./scenes { arguments, send, with_server }

with scenarios

const usual_command: Str = "--listen 127.0.0.1:8090 --data data --tests memory,disk"

// Runs a command that should stop before it listens, and returns its exit code.
fn exit_code_of(command: Str) -> Int? {
  process = start_command(command)
  exit_code = process.wait_for_exit(1m)
  expect process.stdout() == ""
  exit_code
}

fn record_failure() {
  expect send("node", "RESULT BROKEN disk FAIL a\nRESULT BROKEN disk PASS a\n") == "OK 1\nOK 2\n"
}

fn expect_failure_on_record() {
  expect send("technician", "VERDICT BROKEN\n") == "FAILED 1 disk a\n"
}

test "a bad list of tests stops the start with exit code 2" {
  scenarios.run(main.main, autostart: false, () => {
    tests = each("", "--tests ''", "--tests memory,", "--tests 'memory, disk'")
    expect exit_code_of("--listen 127.0.0.1:8090 --data data {tests}") == 2
  })
}

// If the last one won, a server could pass without some of the tests that the operator named.
test "an option that's given twice stops the start with exit code 2" {
  scenarios.run(main.main, autostart: false, () => {
    again = each("--tests thermal", "--tests=thermal", "--data other", "--listen 127.0.0.1:8099")
    expect exit_code_of("{usual_command} {again}") == 2
  })
}

test "DATA_THERE=1 refuses a folder that's empty or missing, and accepts the one with the data" {
  with_server(() => {
    record_failure()
    send_sigterm()

    write_file("empty/file", "")
    remove_file("empty/file")

    // The second try shows that the first left nothing that could be taken for data.
    folder = each("empty", "mistyped")
    for _ in 0..2 {
      expect exit_code_of("DATA_THERE=1 --listen 127.0.0.1:8090 --data {folder} --tests disk") == 2
    }

    start(["DATA_THERE=1"])
    expect_failure_on_record()
  })
}

test "data that's in use stops a second collector with exit code 3, and the first goes on" {
  with_server(() => {
    record_failure()
    expect exit_code_of("--listen 127.0.0.1:8099 --data data --tests memory,disk") == 3
    expect send("node", "RESULT OTHER disk PASS a\n") == "OK 3\n"

    kill()
    start([])
    expect_failure_on_record()
  })
}

// Returns the path and the contents of the data file that has this text in it.
fn file_containing(text: Str) -> (Text, List<u8>) {
  for number in 0..2 {
    path = "data/state_machine.{number}"
    if read_file_bytes(path) is some(contents) and contents.contains(text) {
      return (path, contents)
    }
  }

  panic("no data file has that text")
}

test "damaged data stops the start with exit code 4, and loads again once it's restored" {
  with_server(() => {
    record_failure()

    // This leaves the failure in a snapshot or in the log.
    if each(true, false) { send_sigterm() } else { kill() }

    (path, intact) = file_containing("BROKEN")
    write_file(path, intact.replace("BROKEN", "BROKEM"))
    expect exit_code_of(usual_command) == 4

    write_file(path, intact)
    start([])
    expect_failure_on_record()
  })
}

// README.md gives this limit, and these signs of it.
test "damage to the last sync before a kill drops the rest of that sync, and says so" {
  with_server(() => {
    expect send("node", "RESULT S0 memory PASS a\nRESULT S0 disk PASS a\n") == "OK 1\nOK 2\n"

    // `send` would go on listening for long enough that the sync was marked as complete.
    socket = net.connect("127.0.0.1", 8090)
    socket.add(List.filled_by(20, i => "RESULT S{i} disk FAIL node{i}\n").join(""))
    expect socket.next() is some(replies) and replies.ends_with("OK 22\n")
    kill()

    (path, intact) = file_containing("node19")
    write_file(path, intact.replace("node19", "mode19"))
    since = checkpoint()
    start([])
    expect since.was_logged("weren't complete lines, so they're being removed")
    expect read_file_bytes("data/state_machine.torn") is some(torn) and torn.contains("node0")
    expect send("after", "STATUS S0\nQUEUE\nRESULT X fan PASS a\n")
      == "BURNIN 1 PASSED 2 disk a\nEND 0\nOK 3\n"
  })
}

test "after a crash only the same build loads the data, and after a clean stop any build does" {
  with_server(() => {
    record_failure()
    kill()

    since = checkpoint()
    start_build(1, [])
    expect since.exit_codes() == [2]

    start_build(0, [])
    send_sigterm()
    start_build(1, [])
    expect_failure_on_record()
  })
}

type SyncSeconds = Int where 0 <= it <= 60

test "a clean stop leaves data that any build loads, however slow the disk" (drawn: SyncSeconds) {
  sync_time = each(25s, 1s * drawn)
  scenarios.run(main.main, autostart: false, () => {
    collector = start_command(usual_command)
    wait(1s)
    record_failure()

    // `send_sigterm` would kill it after 30 s.
    set_disk_fault(:slow(sync_time))
    collector.signal(:term)
    expect collector.wait_for_exit(1h) == 0

    set_disk_fault(:ok)
    start_build(1, arguments("memory,disk"))
    expect_failure_on_record()
  })
}

test "a stop doesn't wait for a snapshot that the disk refuses, and loses nothing" {
  with_server(() => {
    record_failure()
    since = checkpoint()
    set_disk_fault(each(scenarios.DiskFault.full, :error))
    send_sigterm()
    expect since.exit_codes() == [0]

    // Stopping the same build again, once the disk works, lets another take over.
    set_disk_fault(:ok)
    start([])
    send_sigterm()
    start_build(1, [])
    expect_failure_on_record()
  })
}

// The data file that a real earlier build left after five results, with the Book saved whole.
const whole_snapshot_hex: Str = """
  0a0a0a0a0a0a0a0a0a0a0a0a0a0a0a0a0a0a0a0a0a0a0a0a0a0a0a0a0a0a0a0a0a0a0a0a0a0a0a0a0a0a0a0a0a0a32
  353939343336373634202332203230320a0a3934373631333531312030205383fb4a2097b5d7ef644642524f4b454e
  83766b0d88ccff01446469736b416144414c534f83766b0d88ccff024366616e416205646244474f4f44446469736b
  83766b0d88ccff03446469736b41616244474f4f44466d656d6f727983766b0d88ccff04466d656d6f727941620a0a
  323138343231333439362031200a
  """

// What the last build with one burn-in left after the same results, when it was stopped cleanly.
const row_snapshot_hex: Str = """
  0a0a0a0a0a0a0a0a0a0a0a0a0a0a0a0a0a0a0a0a0a0a0a0a0a0a0a0a0a0a0a0a0a0a0a0a0a0a0a0a0a0a0a0a0a0a31
  373730383830363032202332203233360a0a3230303633303532363320302052c197b505c25c1a4642524f4b454e83
  766b0d88ccff01446469736b4161c25c1a44414c534f83766b0d88ccff024366616e4162c3278444474f4f44446469
  736b83766b0d88ccff03446469736b4161c3278444474f4f44466d656d6f727983766b0d88ccff04466d656d6f7279
  4162c327844642524f4b454e446469736b83766b0d88ccff05446469736b41610a0a32313834323133343936203120
  0a
  """

// The same when it was killed. The batch in this log has a `VERDICT` and a `REWORK` too.
const log_hex: Str = """
  0a323138343231333439362031200a0a3534383930393632372031352052c197b5000a0a3231313138393633323220
  333520546275696c6437974736dd4c703f0a0a3237393934393635353120333520438200007e3c0267c1502d84b416
  08810d88ccff4642524f4b454ec0182f446469736b4161c1502d84b41608810d88ccff44414c534fc0182f4366616e
  4162c1502d84b41608810d88ccff44474f4f44c0a5e6446469736b4161c12d8dc1d68b44474f4f44c1502d84b41608
  810d88ccff44474f4f44c0a5e6466d656d6f72794162c1502d84b41608810d88ccff4642524f4b454ec0a5e6446469
  736b4161c12d8dc11846000a
  """

table OldData    | hex: Str           | file_number: Int | is_log: Bool {
  whole_snapshot | whole_snapshot_hex | 1                | false
  row_snapshot   | row_snapshot_hex   | 1                | false
  log            | log_hex            | 0                | true
}

fn write_old_data(hex: Str, file_number: Int) {
  saved = codec.from_hex(hex.replace("\n", "")) else panic("it's hex")
  write_file("data/state_machine.{file_number}", saved)
  write_file("data/state_machine.{1 - file_number}", "\n{"-".repeat(62)}\n")
}

test "an earlier build's data is loaded as burn-in 1, and saved again in this build's rows" {
  old_data = each(OldData.all)
  scenarios.run(main.main, autostart: false, () => {
    write_old_data(old_data.hex, old_data.file_number)
    for number in 6..=7 {
      var settings = arguments("memory,disk")
      if old_data.is_log and number == 6 { settings.insert(0, "DATA_NEW_RULES=1") }
      start(settings)
      expect send("client-{number}", "VERDICT BROKEN\nVERDICT GOOD\nREWORK\nRESULT X fan PASS a\n")
        == "FAILED 1 disk a\nPASSED 4 memory b\nBROKEN\nALSO\nEND 2\nOK {number}\n"
      expect send("client-{number}", "STATUS GOOD\nQUEUE\n")
        == "BURNIN 1 PASSED 4 memory b\nDUE BROKEN 1 1 disk a\nDUE ALSO 1 2 fan b\nEND 2\n"
    }

    expect send("ann", "RETEST BROKEN 2 ann\nQUEUE\n")
      == "OPENED 2 ann\nDUE ALSO 1 2 fan b\nEND 2\n"
  })
}

// What the last build without `CLEAR` left after six results and two retests, when it was stopped
// cleanly.
const retests_snapshot_hex: Str = """
  0a0a0a0a0a0a0a0a0a0a0a0a0a0a0a0a0a0a0a0a0a0a0a0a0a0a0a0a0a0a0a0a0a0a0a0a0a0a0a0a0a0a0a0a0a0a0a
  333430313338353135202332203239320a0a3136383330343432333920302052c197b506c2ce3a4546495845446143
  616e6ec2ce3a434241446143626f62c25c1a45464958454483766b0d88ccff03446469736b4161c25c1a4342414483
  766b0d88ccff054366616e4161c2e4ae82b416766b434241440283766b0d88ccff064366616e4162c3278444474f4f
  44446469736b83766b0d88ccff01446469736b4161c3278444474f4f44466d656d6f727983766b0d88ccff02466d65
  6d6f72794161c33dea82b416766b45464958454402446469736b83766b0d88ccff04446469736b41620a0a32313834
  3231333439362031200a
  """

// The same when it was killed.
const retests_log_hex: Str = """
  0a323138343231333439362031200a0a3534383930393632372031352052c197b5000a0a3231323634303338343120
  333520546275696c64035837dc057277400a0a3430373331303636373420333520438200007e3c0269c1502d85b416
  432b08810d88ccff44474f4f4401c0a5e6446469736b4161c1502d85b416432b08810d88ccff44474f4f4401c0a5e6
  466d656d6f72794161c1502d85b416432b08810d88ccff45464958454401c0182f446469736b4161c100e682206d5e
  cb830000b416766b024546495845440243616e6ec1502d85b416432b08810d88ccff45464958454402c0a5e6446469
  736b4162c12d8dc1a4cd454649584544c1502d85b416432b08810d88ccff4342414401c0182f4366616e4161c100e6
  82206d5ecb830000b416766b02434241440243626f62c1502d85b416432b08810d88ccff4342414402c0182f436661
  6e41620a
  """

test "an earlier build's retests are loaded" {
  scenarios.run(main.main, autostart: false, () => {
    if each(true, false) {
      write_old_data(retests_snapshot_hex, 1)
      start(arguments("memory,disk"))
    } else {
      write_old_data(retests_log_hex, 0)
      start(["DATA_NEW_RULES=1"] + arguments("memory,disk"))
    }

    expect send("a", "STATUS GOOD\nSTATUS FIXED\nRETEST FIXED 2 bob\n")
      == "BURNIN 1 PASSED 2 memory a\nBURNIN 2 PENDING memory\nOPENED 2 ann\n"
    expect send("a", "QUEUE\nREWORK\n") == "DUE BAD 2 6 fan b\nEND 6\nFIXED\nBAD\nEND 2\n"
  })
}

// What the last build that gave every unnumbered `FAIL` to burn-in 1 left when it was stopped
// cleanly. Q had passed burn-in 2, and then got one of those.
const unnumbered_snapshot_hex: Str = """
  0a0a0a0a0a0a0a0a0a0a0a0a0a0a0a0a0a0a0a0a0a0a0a0a0a0a0a0a0a0a0a0a0a0a0a0a0a0a0a0a0a0a0a0a0a0a0a
  373135333038363833202332203139350a0a3130333735343138303820302052c197b505c2ce3a41516143616e6ec2
  5c1a415183766b0d88ccff01446469736b4172c33dea82b416766b415102466d656d6f727983766b0d88ccff02466d
  656d6f72794172c33dea82b416766b415102446469736b83766b0d88ccff03446469736b41720a0a32313834323133
  3439362031200a
  """

// The same when it was killed.
const unnumbered_log_hex: Str = """
  0a323138343231333439362031200a0a3534383930393632372031352052c197b5000a0a3333313336373134373320
  333520546275696c645206ff40a1f02c250a0a3134383231373739363920333520438200007e3c0267c1502d85b416
  432b08810d88ccff415101c0182f446469736b4172c100e682206d5ecb830000b416766b0241510243616e6ec1502d
  85b416432b08810d88ccff415102c0a5e6466d656d6f72794172c1502d85b416432b08810d88ccff415102c0a5e644
  6469736b4172c1502d85b416432b08810d88ccff415101c0182f446469736b4172c12d8dc1a4cd4151c1502d85b416
  432b08810d88ccff415101c0182f446469736b436f6c640a0a32393134373631343938203d3235390a
  """

test "an unnumbered FAIL that an earlier build recorded stays in burn-in 1" {
  scenarios.run(main.main, autostart: false, () => {
    if each(true, false) {
      write_old_data(unnumbered_snapshot_hex, 1)
      start(arguments("memory,disk"))
    } else {
      write_old_data(unnumbered_log_hex, 0)
      start(["DATA_NEW_RULES=1"] + arguments("memory,disk"))
    }

    expect send("a", "STATUS Q\nQUEUE\nRESULT X fan PASS a\n")
      == "BURNIN 2 PASSED 3 disk r\nEND 0\nOK 6\n"
  })
}
