// States the rules for every history, which is the results, openings and clearings so far.
part of verdicts

// ## What counts

// A burn-in was cleared when this many results had been received.
pub spec data Clearing { burn_in: BurnIn, result_count: Int }

// Each list is in the order received. Unlike a List in code, it can be of any size.
pub spec data History { results: List<Report>, openings: List<Retest>, clearings: List<Clearing> }

pub spec fn no_history() -> History { History { results: [], openings: [], clearings: [] } }

// Burn-in 1 is always open, and each opening adds the next.
pub spec fn History.current_number(self, serial: Serial) -> Int {
  1 + @openings.count(opening => opening.burn_in.serial == serial)
}

pub spec fn History.is_open(self, burn_in: BurnIn) -> Bool {
  burn_in.number <= @current_number(burn_in.serial)
}

pub spec fn History.opener(self, burn_in: BurnIn) -> Name? {
  @openings.first_where(opening => opening.burn_in == burn_in)?.technician
}

// A result counts only if its burn-in is open when it's received.
pub spec fn History.after_report(self, report: Report) -> History {
  if not @is_open(report.burn_in()) { return self }
  History { ..self, results: @results + [report] }
}

// A failure with no number is a result of the burn-in that's current when it's received.
pub spec fn History.after_unnumbered_failure(self, failure: UnnumberedFailure) -> History {
  current = @current_number(failure.serial)
  if current > 999 { return self }  // No Book has such a history.
  @after_report(Report {
    serial: failure.serial,
    test_name: failure.test_name,
    outcome: :failed,
    node: failure.node,
    burn_in_number: current,
  })
}

// A burn-in opens only if the one before it is current and has failed.
pub spec fn History.after_retest(self, retest: Retest) -> History {
  serial = retest.burn_in.serial
  if retest.burn_in.number - 1 != @current_number(serial) { return self }
  previous = BurnIn { serial, number: retest.burn_in.number - 1 }
  if not has_failed(@results, @results.size, previous) { return self }
  History { ..self, openings: @openings + [retest] }
}

// A failure is final, so a burn-in that has one can't be cleared.
pub spec fn History.can_clear(self, burn_in: BurnIn) -> Bool {
  @is_open(burn_in) and not has_failed(@results, @results.size, burn_in)
}

pub spec fn History.after_clear(self, burn_in: BurnIn) -> History {
  if not @can_clear(burn_in) { return self }
  History { ..self, clearings: @clearings + [Clearing { burn_in, result_count: @results.size }] }
}

// How many results had been received when the burn-in was last cleared, or 0 if it never was.
pub spec fn History.last_cleared_at(self, burn_in: BurnIn) -> Int {
  @clearings.last_where(clearing => clearing.burn_in == burn_in)?.result_count else 0
}

// ## SPEC.md's terms

spec fn is_for(report: Report, burn_in: BurnIn) -> Bool {
  report.serial == burn_in.serial and report.burn_in_number == burn_in.number
}

// Whether the burn-in has a failure among the first `count` results.
spec fn has_failed(results: [Report], count: Int, burn_in: BurnIn) -> Bool {
  any index in 0..results.size {
    index < count and is_for(results[index], burn_in) and results[index].outcome is :failed
  }
}

// Whether the burn-in has a pass of this test among the first `count` results, which was received
// since it was last cleared.
spec fn has_passed(history: History, count: Int, burn_in: BurnIn, test_name: Name) -> Bool {
  any index, report in history.results {
    history.last_cleared_at(burn_in) <= index < count
      and is_for(report, burn_in)
      and report.outcome is :passed
      and report.test_name == test_name
  }
}

spec fn has_passed_all(history: History, count: Int, burn_in: BurnIn, plan: Plan) -> Bool {
  every test_name in plan { has_passed(history, count, burn_in, test_name) }
}

// Whether a citation describes a result that this burn-in really had, with this outcome.
spec fn is_genuine(
  citation: Citation,
  results: [Report],
  burn_in: BurnIn,
  outcome: Outcome,
) -> Bool {
  1 <= citation.number <= results.size
    and results[citation.number - 1] == Report {
      serial: burn_in.serial,
      test_name: citation.test_name,
      outcome,
      node: citation.node,
      burn_in_number: burn_in.number,
    }
}

// ## The rules

pub spec fn is_right_verdict(
  verdict: Verdict,
  history: History,
  burn_in: BurnIn,
  plan: Plan,
) -> Bool {
  results = history.results
  has_failure = has_failed(results, results.size, burn_in)
  has_all_passes = has_passed_all(history, results.size, burn_in, plan)
  match verdict {
    // A single failure fails a burn-in, and the verdict cites the first one received.
    :failed(citation) => has_failure
      and is_genuine(citation, results, burn_in, :failed)
      and not has_failed(results, citation.number - 1, burn_in)
    // A passed verdict cites the result that left no required test missing.
    :passed(citation) => not has_failure
      and has_all_passes
      and is_genuine(citation, results, burn_in, :passed)
      and has_passed_all(history, citation.number, burn_in, plan)
      and not has_passed_all(history, citation.number - 1, burn_in, plan)
    // A pending verdict names just the required tests that haven't passed.
    :pending(missing) => not has_failure and not has_all_passes and every test_name: Name {
      missing.has(test_name)
        == (plan.has(test_name) and not has_passed(history, results.size, burn_in, test_name))
    }
  }
}

// No server ships on tests that were run before any clearing of its burn-in, whatever came after.
pub proof fn cleared_results_never_ship(
  book: Book,
  history: History,
  clearing: Clearing,
  plan: Plan,
) {
  require book.summarizes(history), history.clearings.has(clearing)

  claim if book.verdict(clearing.burn_in, plan) is :passed(citation) {
    citation.number > clearing.result_count and every test_name in plan {
      any index, report in history.results {
        index >= clearing.result_count
          and is_for(report, clearing.burn_in)
          and report.test_name == test_name
          and report.outcome is :passed
      }
    }
  }
}

// The servers that have failed, in the order of their first failures.
spec fn failed_in_order(results: [Report]) -> [Serial] {
  last = results.last() else return []
  earlier = failed_in_order(results[..results.size - 1])
  if last.outcome is :failed and not earlier.has(last.serial) {
    earlier + [last.serial]
  } else {
    earlier
  }
}

pub proof fn each_failed_server_is_listed_once(results: [Report], serial: Serial) {
  claim failed_in_order(results).count(listed => listed == serial)
    == if results.any(report => report.serial == serial and report.outcome is :failed) {
      1
    } else {
      0
    }
}

pub spec fn is_right_rework_page(page: ReworkPage, results: [Report], skip: Size) -> Bool {
  all = failed_in_order(results)
  page.end == min(skip + 1_000, all.size)
    and page.serials == all[min(skip, all.size)..page.end]
    and page.has_more == (page.end < all.size)
}

pub proof fn rework_list_has_each_failed_server_once(book: Book, serial: Serial, plan: Plan) {
  claim book.rework_list().count(listed => listed == serial)
    == if book.verdict(BurnIn { serial, number: 1 }, plan) is :failed(_) { 1 } else { 0 }
}

// Whether this is a server's current burn-in, with its first failure.
spec fn History.is_due(self, due: Due) -> Bool {
  due.burn_in.number == @current_number(due.burn_in.serial)
    and is_genuine(due.failure, @results, due.burn_in, :failed)
    and not has_failed(@results, due.failure.number - 1, due.burn_in)
}

pub spec fn is_right_queue_page(page: QueuePage, history: History, after: Size) -> Bool {
  dues = page.dues
  (if page.has_more { dues.size == 1_000 } else { dues.size <= 1_000 })
    and page.end == (if dues.last() is some(last) { last.failure.number } else { after })
    and (every due in dues { history.is_due(due) and due.failure.number > after })
    and (every index in 1..dues.size {
      dues[index - 1].failure.number < dues[index].failure.number
    })
    and (every due: Due {
      if history.is_due(due) and after < due.failure.number <= page.end { dues.has(due) }
    })
    and page.has_more == any due: Due { history.is_due(due) and due.failure.number > page.end }
}

// Whatever the results and retests, the queue agrees with STATUS about who has failed.
pub proof fn due_servers_are_those_that_failed(book: Book, history: History, due: Due, plan: Plan) {
  require book.summarizes(history)

  current = book.current_burn_in(due.burn_in.serial)
  claim history.is_due(due)
    == (due.burn_in == current and book.verdict(current, plan) == :failed(due.failure))
}

// A server keeps its place in the queue until its next burn-in opens.
pub proof fn due_server_keeps_its_place(
  history: History,
  due: Due,
  report: Report,
  retest: Retest,
  cleared: BurnIn,
) {
  require history.is_due(due)

  claim history.after_report(report).is_due(due)
  claim history.after_clear(cleared).is_due(due)
  claim history.after_retest(retest).is_due(due)
    == (retest.burn_in.serial != due.burn_in.serial
      or retest.burn_in.number != due.burn_in.number + 1)
}

// So a reader misses no server that stays: each page lists it, or leaves it to a later one.
pub proof fn paging_skips_no_server(page: QueuePage, history: History, after: Size, due: Due) {
  require is_right_queue_page(page, history, after), history.is_due(due), due.failure.number > after

  claim page.dues.has(due) or (page.has_more and after < page.end < due.failure.number)
}
