// Proves SPEC.md's rules for every history, which is a list of results in the order received.
part of verdicts

// ## SPEC.md's terms

// Whether the server has a failure among the first `count` results.
spec fn has_failed(history: [Report], count: Int, serial: Serial) -> Bool {
  any index in 0..history.size {
    index < count and history[index].serial == serial and history[index].outcome is :failed
  }
}

// Whether the server has a pass of this test among the first `count` results.
spec fn has_passed(history: [Report], count: Int, serial: Serial, test_name: Name) -> Bool {
  any index in 0..history.size {
    index < count
      and history[index].serial == serial
      and history[index].outcome is :passed
      and history[index].test_name == test_name
  }
}

spec fn has_passed_all(history: [Report], count: Int, serial: Serial, plan: Plan) -> Bool {
  every test_name in plan { has_passed(history, count, serial, test_name) }
}

// Whether a citation describes a result that this server really had, with this outcome.
spec fn is_genuine(
  citation: Citation,
  history: [Report],
  serial: Serial,
  outcome: Outcome,
) -> Bool {
  1 <= citation.number <= history.size
    and history[citation.number - 1]
      == Report { serial, test_name: citation.test_name, outcome, node: citation.node }
}

// ## The rules

pub proof fn verdicts_follow_the_history(history: [Report], serial: Serial, plan: Plan) {
  spec verdict = replay(history).verdict(serial, plan)
  spec has_failure = has_failed(history, history.size, serial)

  // A single failure fails a server. Without one, it passes once every required test has.
  claim (verdict is :failed(_)) == has_failure
  claim (verdict is :passed(_))
    == (not has_failure and has_passed_all(history, history.size, serial, plan))

  // A failed verdict cites the first failure received.
  claim if verdict is :failed(citation) {
    is_genuine(citation, history, serial, :failed)
      and not has_failed(history, citation.number - 1, serial)
  }

  // A passed verdict cites the result that left no required test missing.
  claim if verdict is :passed(citation) {
    is_genuine(citation, history, serial, :passed)
      and has_passed_all(history, citation.number, serial, plan)
      and not has_passed_all(history, citation.number - 1, serial, plan)
  }

  // A pending verdict names just the required tests that haven't passed.
  claim if verdict is :pending(missing) {
    every test_name: Name {
      missing.has(test_name)
        == (plan.has(test_name) and not has_passed(history, history.size, serial, test_name))
    }
  }
}

// The whole list that `rework_page` gives a part of.
spec fn Book.rework_list(self) -> [Serial] { @first_failures.keys() }

pub proof fn rework_list_has_each_failed_server_once(book: Book, serial: Serial, plan: Plan) {
  claim book.rework_list().count(listed => listed == serial)
    == if book.verdict(serial, plan) is :failed(_) { 1 } else { 0 }
}

// ## How a Book relates to its history

// Whether the Book holds just the firsts among the first `count` results.
spec fn Book.summarizes(self, history: [Report], count: Int) -> Bool {
  @result_count == count
    and (every serial, citation in @first_failures {
      is_genuine(citation, history, serial, :failed)
    })
    and (every key, citation in @first_passes {
      citation.test_name == key.1 and is_genuine(citation, history, key.0, :passed)
    })
    and (every _, citation in @first_failures { citation.number <= count })
    and (every _, citation in @first_passes { citation.number <= count })
    and every index in 0..history.size {
      if index < count { @has_first_by(history[index], index + 1) }
    }
}

// Whether the Book has a result like this one, whose number is no later than `number`.
spec fn Book.has_first_by(self, report: Report, number: Int) -> Bool {
  first = match report.outcome {
    :failed => @first_failures.get(report.serial)
    :passed => @first_passes.get((report.serial, report.test_name))
  }

  first is some(citation) and citation.number <= number
}

// The Book after these results, built as the engine builds it.
fn replay(history: [Report]) -> Book {
  claim result.summarizes(history, history.size)

  var book = Book.new()
  for index, report in history {
    invariant book.summarizes(history, index)

    _ = book.record(report)
  }

  book
}
