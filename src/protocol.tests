// How requests are spelled, for the parser alone and then through the real main.
import server/scenarios { write_bytes }
import ./scenes { expect_exchange, with_server }

test "a result's serial number is read in capitals, and its other names as they are" {
  expect parse("RESULT sn-1a Disk FAIL rack4/b 1") is some(:report(report))
    and report == Report { serial: "SN-1A", test_name: "Disk", outcome: :failed, node: "rack4/b" }
  expect parse("RESULT sn-1a Disk FAIL rack4/b") is some(:unnumbered_failure(failure))
    and failure == UnnumberedFailure { serial: "SN-1A", test_name: "Disk", node: "rack4/b" }
}

test "a name has 1 to 64 printable ASCII characters" {
  (longest, outcome) = ("x".repeat(64), each("PASS", "FAIL"))
  expect parse("RESULT {longest} {longest} {outcome} {longest}") is not none

  name = each("", "{longest}x", "é", "a\u{1b}b", "a\u{7f}")
  expect parse("RESULT {name} disk {outcome} a") is none
  expect parse("RESULT S1 {name} {outcome} a") is none
  expect parse("RESULT S1 disk {outcome} {name}") is none
  expect parse("RETEST {name} 2 ann") is none
  expect parse("RETEST S1 2 {name}") is none
  expect parse("CLEAR {name} 1") is none
}

test "a burn-in number is digits with a value from 1 to 999" {
  (word, number) = each(("", 1), ("1", 1), ("999", 999), ("0000000000000000000002", 2))
  expect parse("RESULT S1 disk PASS a {word}") is some(:report(report))
    and report.burn_in_number == number
  expect parse("VERDICT S1 {word}") is some(:query(:verdict(burn_in))) and burn_in.number == number
}

test "any other burn-in number makes a bad line" {
  word = each("0", "000", "1000", "-1", "+1", "1.0", "1_0", "x", "1 1", "18446744073709551617")
  expect parse("RESULT S1 disk PASS a {word}") is none
  expect parse("VERDICT S1 {word}") is none
  expect parse("RETEST S1 {word} ann") is none
  expect parse("CLEAR S1 {word}") is none
}

expect parse("RESULT S1 disk pass a") is none
expect parse("RESULT S1 disk PASS a extra") is none
expect parse("STATUS") is none
expect parse("STATUS S1 1") is none
expect parse("QUEUE -1") is none
expect parse("QUEUE 1 2") is none
expect parse("QUEUE 99999999999999999999") is none
expect parse("REWORK -1") is none
expect parse("REWORK 99999999999999999999") is none

test "no line makes the parser panic" (line: [u8]) { _ = parse(line) }

// ## Through the real main

test "only a serial number ignores case" with scenarios {
  with_server(() => {
    expect_exchange("RESULT sn1 Disk PASS Rack", "OK 1")
    expect_exchange("RESULT Sn1 memory PASS Rack", "OK 2")
    expect_exchange("STATUS sN1", "BURNIN 1 PENDING disk")
    expect_exchange("RESULT sn1 Disk FAIL Rack", "OK 3")
    expect_exchange("RETEST sn1 2 Ann", "OPENED 2 Ann")
    expect_exchange("VERDICT SN1", "FAILED 3 Disk Rack")

    line = each("status SN1", "RESULT SN1 disk fail r")
    expect write_bytes("lower-case", "{line}\n", 1s).bytes() == "ERR bad\n"
    expect_exchange("STATUS SN1", "BURNIN 2 PENDING memory disk")
  })
}

test "a serial number may be one of the protocol's own words" with scenarios {
  with_server(() => {
    expect_exchange("RESULT end disk FAIL PASS", "OK 1")
    expect_exchange("RESULT more FAIL FAIL r", "OK 2")
    expect_exchange("RESULT fail FAIL PASS FAIL", "OK 3")
    expect_exchange("STATUS FAIL", "BURNIN 1 PENDING memory disk")
    expect_exchange("REWORK", "END / MORE / END 2")
    expect_exchange("QUEUE", "DUE END 1 1 disk PASS / DUE MORE 1 2 FAIL r / END 2")
  })
}

test "every number in a request may have leading zeros" with scenarios {
  with_server(() => {
    for n in 1..=3 { expect_exchange("RESULT S{n} disk FAIL r 01", "OK {n}") }
    expect_exchange("RETEST S1 002 bob", "OPENED 2 bob")
    expect_exchange("REWORK 02", "S3 / END 3")
    expect_exchange("QUEUE 002", "DUE S3 1 3 disk r / END 3")
    expect_exchange("QUEUE 009", "END 9")
  })
}
