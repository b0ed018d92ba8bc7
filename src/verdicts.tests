// The rules for a verdict, on the Book alone and then through the real main.
import server/scenarios { close }
import ./scenes { send, with_server }

const usual_plan: Plan = ["memory", "disk"]

fn first(serial: Serial) -> BurnIn { BurnIn { serial, number: 1 } }

// Records these results for the server S1.
fn Book.record_all(edit self, outcomes: [(Name, Outcome)]) {
  for (test_name, outcome) in outcomes {
    _ = @record(Report { serial: "S1", test_name, outcome, node: "a" })
  }
}

fn book_of(outcomes: [(Name, Outcome)]) -> Book {
  var book = Book.new()
  book.record_all(outcomes)
  book
}

test "a failed verdict cites the first failure, whatever follows" {
  book = book_of([("disk", :failed), ("disk", :passed), ("memory", :passed), ("memory", :failed)])
  expect book.verdict(first("S1"), usual_plan) is :failed(Citation { number: 1, .. })
  expect book.verdict(first("S2"), usual_plan) == :pending(["memory", "disk"])
}

test "a failure after a pass fails the server, even if its test isn't required" {
  book = book_of([("disk", :passed), ("memory", :passed), (each("disk", "fan"), :failed)])
  expect book.verdict(first("S1"), usual_plan) is :failed(Citation { number: 3, .. })
}

test "a repeated or unrequired pass doesn't stand in for a missing one" {
  book = book_of([("disk", :passed), ("disk", :passed), ("fan", :passed)])
  expect book.verdict(first("S1"), usual_plan) == :pending(["memory"])
}

test "a passed verdict goes on citing the result that completed it" {
  book = book_of([("memory", :passed), ("disk", :passed), ("memory", :passed), ("disk", :passed)])
  expect book.verdict(first("S1"), usual_plan)
    == :passed(Citation { number: 2, test_name: "disk", node: "a" })
}

test "a server is judged by the plan in force" {
  book = book_of([("memory", :passed), ("fan", :passed), ("disk", :passed)])
  expect book.verdict(first("S1"), ["memory", "disk", "thermal"]) == :pending(["thermal"])
  expect book.verdict(first("S1"), ["memory", "fan"]) is :passed(Citation { number: 2, .. })
}

test "a cleared burn-in has every test missing, even one that wasn't required then" {
  var book = book_of([("memory", :passed), ("disk", :passed), ("fan", :passed)])
  expect book.clear(first("S1"))
  if each(true, false) { book = reloaded(book) }
  expect book.verdict(first("S1"), usual_plan) == :pending(["memory", "disk"])
  expect book.verdict(first("S1"), ["fan"]) == :pending(["fan"])
}

test "a cleared burn-in cites the first of its new passes to complete it" {
  var book = book_of([("memory", :passed), ("disk", :passed)])
  expect book.clear(first("S1"))
  book.record_all([("disk", :passed), ("memory", :passed), ("disk", :passed), ("memory", :passed)])
  expect book.verdict(first("S1"), usual_plan)
    == :passed(Citation { number: 4, test_name: "memory", node: "a" })
}

test "a burn-in that has failed or isn't open can't be cleared" {
  var book = book_of([("disk", :failed)])
  expect not book.clear(BurnIn { serial: "S1", number: each(1, 2) })
  expect book.verdict(first("S1"), usual_plan) is :failed(Citation { number: 1, .. })
}

// ## Through the real main

test "a server is pending until its last required test passes" with scenarios {
  with_server(() => {
    expect send("technician", "VERDICT S1\n") == "PENDING memory disk\n"
    expect send("a", "RESULT S1 disk PASS a\n") == "OK 1\n"
    expect send("technician", "VERDICT S1\n") == "PENDING memory\n"
    expect send("b", "RESULT S1 memory PASS b\n") == "OK 2\n"
    expect send("technician", "VERDICT S1\n") == "PASSED 2 memory b\n"
  })
}

test "passes that arrive after a reconnection don't overturn a failure" with scenarios {
  with_server(() => {
    expect send("a", "RESULT S1 memory PASS a\n") == "OK 1\n"
    close("a")
    expect send("b", "RESULT s1 disk FAIL b\n") == "OK 2\n"
    expect send("a", "RESULT S1 memory PASS a\nRESULT S1 disk PASS a\n") == "OK 3\nOK 4\n"
    expect send("technician", "VERDICT S1\nVERDICT s1\n") == "FAILED 2 disk b\nFAILED 2 disk b\n"
  })
}
