test "a result's serial number is read in capitals, and its other names as they are" {
  expect parse("RESULT sn-1a Disk FAIL rack4/b") is some(:report(report))
    and report == Report { serial: "SN-1A", test_name: "Disk", outcome: :failed, node: "rack4/b" }
}

test "a name has 1 to 64 printable ASCII characters" {
  longest = "x".repeat(64)
  expect parse("RESULT {longest} {longest} PASS {longest}") is not none

  name = each("", "{longest}x", "é", "a\u{1b}b", "a\u{7f}")
  expect parse("RESULT {name} disk PASS a") is none
  expect parse("RESULT S1 {name} PASS a") is none
  expect parse("RESULT S1 disk PASS {name}") is none
}

expect parse("RESULT S1 disk pass a") is none
expect parse("RESULT S1 disk PASS a extra") is none
expect parse("REWORK -1") is none
expect parse("REWORK 99999999999999999999") is none

test "no line makes the parser panic" (line: [u8]) { _ = parse(line) }
