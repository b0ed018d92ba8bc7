test "a result that an earlier build logged by itself is read as a batch of one" {
  report = Report { serial: "S1", test_name: "disk", outcome: :failed, node: "a" }
  expect bytes.try_decode<Batch>(bytes.encode(report)) == Batch { requests: [:report(report)] }
}
