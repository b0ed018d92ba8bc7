// Data files that real earlier builds left have to go on loading, with the same answers.
import bytes
import codec
import server/scenarios { start, write_file }
import ./engine { Batch }
import ./main
import ./results { Report }
import ./scenes { arguments, send }

with scenarios

// A clean stop leaves a snapshot, and a kill leaves a log. The bytes are at the end of this file.
table OldData         | hex: Str                | is_log: Bool {
  whole_snapshot      | whole_snapshot_hex      | false
  row_snapshot        | row_snapshot_hex        | false
  one_burn_in_log     | one_burn_in_log_hex     | true
  retests_snapshot    | retests_snapshot_hex    | false
  retests_log         | retests_log_hex         | true
  unnumbered_snapshot | unnumbered_snapshot_hex | false
  unnumbered_log      | unnumbered_log_hex      | true
}

fn with_server_on(old_data: OldData, scenario: fn()) {
  scenarios.run(main.main, autostart: false, () => {
    // The engine has two files, which it uses by turns. The other one is blank.
    saved = codec.from_hex(old_data.hex.replace("\n", "")) else panic("it's hex")
    file_number = if old_data.is_log { 0 } else { 1 }
    write_file("data/state_machine.{file_number}", saved)
    write_file("data/state_machine.{1 - file_number}", "\n{"-".repeat(62)}\n")

    // The engine won't replay another build's log, since new rules could give it other results.
    // DATA_NEW_RULES=1 overrides that, so that these tests can show that the results are the same.
    var settings = arguments("memory,disk")
    if old_data.is_log { settings.insert(0, "DATA_NEW_RULES=1") }
    start(settings)
    scenario()
  })
}

fn expect_loaded_as_first_burn_ins(connection: Str, next_number: Int) {
  expect send(connection, "VERDICT BROKEN\nVERDICT GOOD\nREWORK\nRESULT X fan PASS a\n")
    == "FAILED 1 disk a\nPASSED 4 memory b\nBROKEN\nALSO\nEND 2\nOK {next_number}\n"
  expect send(connection, "STATUS GOOD\nQUEUE\n")
    == "BURNIN 1 PASSED 4 memory b\nDUE BROKEN 1 1 disk a\nDUE ALSO 1 2 fan b\nEND 2\n"
}

test "an earlier build's data is loaded as burn-in 1, and saved again in this build's rows" {
  with_server_on(each(:whole_snapshot, :row_snapshot, :one_burn_in_log), () => {
    expect_loaded_as_first_burn_ins("before", 6)
    start(arguments("memory,disk"))
    expect_loaded_as_first_burn_ins("after", 7)
    expect send("ann", "RETEST BROKEN 2 ann\nQUEUE\n")
      == "OPENED 2 ann\nDUE ALSO 1 2 fan b\nEND 2\n"
  })
}

test "an earlier build's retests are loaded" {
  with_server_on(each(:retests_snapshot, :retests_log), () => {
    expect send("a", "STATUS GOOD\nSTATUS FIXED\nRETEST FIXED 2 bob\n")
      == "BURNIN 1 PASSED 2 memory a\nBURNIN 2 PENDING memory\nOPENED 2 ann\n"
    expect send("a", "QUEUE\nREWORK\n") == "DUE BAD 2 6 fan b\nEND 6\nFIXED\nBAD\nEND 2\n"
  })
}

test "an unnumbered FAIL that an earlier build recorded stays in burn-in 1" {
  with_server_on(each(:unnumbered_snapshot, :unnumbered_log), () => {
    expect send("a", "STATUS Q\nQUEUE\nRESULT X fan PASS a\n")
      == "BURNIN 2 PASSED 3 disk r\nEND 0\nOK 6\n"
  })
}

test "a result that an earlier build logged by itself is read as a batch of one" {
  report = Report { serial: "S1", test_name: "disk", outcome: :failed, node: "a" }
  expect bytes.try_decode<Batch>(bytes.encode(report)) == Batch { requests: [:report(report)] }
}

// ## The files

// The data file that a real earlier build left after five results, with the Book saved whole.
const whole_snapshot_hex: Str = """
  0a0a0a0a0a0a0a0a0a0a0a0a0a0a0a0a0a0a0a0a0a0a0a0a0a0a0a0a0a0a0a0a0a0a0a0a0a0a0a0a0a0a0a0a0a0a32
  353939343336373634202332203230320a0a3934373631333531312030205383fb4a2097b5d7ef644642524f4b454e
  83766b0d88ccff01446469736b416144414c534f83766b0d88ccff024366616e416205646244474f4f44446469736b
  83766b0d88ccff03446469736b41616244474f4f44466d656d6f727983766b0d88ccff04466d656d6f727941620a0a
  323138343231333439362031200a
  """

// What the last build with one burn-in left after the same results, when it was stopped cleanly.
const row_snapshot_hex: Str = """
  0a0a0a0a0a0a0a0a0a0a0a0a0a0a0a0a0a0a0a0a0a0a0a0a0a0a0a0a0a0a0a0a0a0a0a0a0a0a0a0a0a0a0a0a0a0a31
  373730383830363032202332203233360a0a3230303633303532363320302052c197b505c25c1a4642524f4b454e83
  766b0d88ccff01446469736b4161c25c1a44414c534f83766b0d88ccff024366616e4162c3278444474f4f44446469
  736b83766b0d88ccff03446469736b4161c3278444474f4f44466d656d6f727983766b0d88ccff04466d656d6f7279
  4162c327844642524f4b454e446469736b83766b0d88ccff05446469736b41610a0a32313834323133343936203120
  0a
  """

// The same when it was killed. The batch in this log has a `VERDICT` and a `REWORK` too.
const one_burn_in_log_hex: Str = """
  0a323138343231333439362031200a0a3534383930393632372031352052c197b5000a0a3231313138393633323220
  333520546275696c6437974736dd4c703f0a0a3237393934393635353120333520438200007e3c0267c1502d84b416
  08810d88ccff4642524f4b454ec0182f446469736b4161c1502d84b41608810d88ccff44414c534fc0182f4366616e
  4162c1502d84b41608810d88ccff44474f4f44c0a5e6446469736b4161c12d8dc1d68b44474f4f44c1502d84b41608
  810d88ccff44474f4f44c0a5e6466d656d6f72794162c1502d84b41608810d88ccff4642524f4b454ec0a5e6446469
  736b4161c12d8dc11846000a
  """

// What the last build without `CLEAR` left after six results and two retests, when it was stopped
// cleanly.
const retests_snapshot_hex: Str = """
  0a0a0a0a0a0a0a0a0a0a0a0a0a0a0a0a0a0a0a0a0a0a0a0a0a0a0a0a0a0a0a0a0a0a0a0a0a0a0a0a0a0a0a0a0a0a0a
  333430313338353135202332203239320a0a3136383330343432333920302052c197b506c2ce3a4546495845446143
  616e6ec2ce3a434241446143626f62c25c1a45464958454483766b0d88ccff03446469736b4161c25c1a4342414483
  766b0d88ccff054366616e4161c2e4ae82b416766b434241440283766b0d88ccff064366616e4162c3278444474f4f
  44446469736b83766b0d88ccff01446469736b4161c3278444474f4f44466d656d6f727983766b0d88ccff02466d65
  6d6f72794161c33dea82b416766b45464958454402446469736b83766b0d88ccff04446469736b41620a0a32313834
  3231333439362031200a
  """

// The same when it was killed.
const retests_log_hex: Str = """
  0a323138343231333439362031200a0a3534383930393632372031352052c197b5000a0a3231323634303338343120
  333520546275696c64035837dc057277400a0a3430373331303636373420333520438200007e3c0269c1502d85b416
  432b08810d88ccff44474f4f4401c0a5e6446469736b4161c1502d85b416432b08810d88ccff44474f4f4401c0a5e6
  466d656d6f72794161c1502d85b416432b08810d88ccff45464958454401c0182f446469736b4161c100e682206d5e
  cb830000b416766b024546495845440243616e6ec1502d85b416432b08810d88ccff45464958454402c0a5e6446469
  736b4162c12d8dc1a4cd454649584544c1502d85b416432b08810d88ccff4342414401c0182f4366616e4161c100e6
  82206d5ecb830000b416766b02434241440243626f62c1502d85b416432b08810d88ccff4342414402c0182f436661
  6e41620a
  """

// What the last build that gave every unnumbered `FAIL` to burn-in 1 left when it was stopped
// cleanly. Q had passed burn-in 2, and then got one of those.
const unnumbered_snapshot_hex: Str = """
  0a0a0a0a0a0a0a0a0a0a0a0a0a0a0a0a0a0a0a0a0a0a0a0a0a0a0a0a0a0a0a0a0a0a0a0a0a0a0a0a0a0a0a0a0a0a0a
  373135333038363833202332203139350a0a3130333735343138303820302052c197b505c2ce3a41516143616e6ec2
  5c1a415183766b0d88ccff01446469736b4172c33dea82b416766b415102466d656d6f727983766b0d88ccff02466d
  656d6f72794172c33dea82b416766b415102446469736b83766b0d88ccff03446469736b41720a0a32313834323133
  3439362031200a
  """

// The same when it was killed.
const unnumbered_log_hex: Str = """
  0a323138343231333439362031200a0a3534383930393632372031352052c197b5000a0a3333313336373134373320
  333520546275696c645206ff40a1f02c250a0a3134383231373739363920333520438200007e3c0267c1502d85b416
  432b08810d88ccff415101c0182f446469736b4172c100e682206d5ecb830000b416766b0241510243616e6ec1502d
  85b416432b08810d88ccff415102c0a5e6466d656d6f72794172c1502d85b416432b08810d88ccff415102c0a5e644
  6469736b4172c1502d85b416432b08810d88ccff415101c0182f446469736b4172c12d8dc1a4cd4151c1502d85b416
  432b08810d88ccff415101c0182f446469736b436f6c640a0a32393134373631343938203d3235390a
  """
