test "a result's serial number is read in capitals, and its other names as they are" {
  expect parse("RESULT sn-1a Disk FAIL rack4/b 1") is some(:report(report))
    and report == Report { serial: "SN-1A", test_name: "Disk", outcome: :failed, node: "rack4/b" }
  expect parse("RESULT sn-1a Disk FAIL rack4/b") is some(:unnumbered_failure(failure))
    and failure == UnnumberedFailure { serial: "SN-1A", test_name: "Disk", node: "rack4/b" }
}

test "a name has 1 to 64 printable ASCII characters" {
  (longest, outcome) = ("x".repeat(64), each("PASS", "FAIL"))
  expect parse("RESULT {longest} {longest} {outcome} {longest}") is not none

  name = each("", "{longest}x", "é", "a\u{1b}b", "a\u{7f}")
  expect parse("RESULT {name} disk {outcome} a") is none
  expect parse("RESULT S1 {name} {outcome} a") is none
  expect parse("RESULT S1 disk {outcome} {name}") is none
  expect parse("RETEST {name} 2 ann") is none
  expect parse("RETEST S1 2 {name}") is none
  expect parse("CLEAR {name} 1") is none
}

test "a burn-in number is digits with a value from 1 to 999" {
  (word, number) = each(("", 1), ("1", 1), ("999", 999), ("0000000000000000000002", 2))
  expect parse("RESULT S1 disk PASS a {word}") is some(:report(report))
    and report.burn_in_number == number
  expect parse("VERDICT S1 {word}") is some(:query(:verdict(burn_in))) and burn_in.number == number
}

test "any other burn-in number makes a bad line" {
  word = each("0", "000", "1000", "-1", "+1", "1.0", "1_0", "x", "1 1", "18446744073709551617")
  expect parse("RESULT S1 disk PASS a {word}") is none
  expect parse("VERDICT S1 {word}") is none
  expect parse("RETEST S1 {word} ann") is none
  expect parse("CLEAR S1 {word}") is none
}

expect parse("RESULT S1 disk pass a") is none
expect parse("RESULT S1 disk PASS a extra") is none
expect parse("STATUS") is none
expect parse("STATUS S1 1") is none
expect parse("QUEUE -1") is none
expect parse("QUEUE 1 2") is none
expect parse("QUEUE 99999999999999999999") is none
expect parse("REWORK -1") is none
expect parse("REWORK 99999999999999999999") is none

test "no line makes the parser panic" (line: [u8]) { _ = parse(line) }
