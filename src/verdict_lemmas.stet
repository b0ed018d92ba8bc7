// The steps by which the Book is proved to follow the rules in verdict_proofs.stet.
part of verdicts

// ## Why recording a result keeps the Book in step with its history

// Whether this Book is `before` with a failure, which it keeps if it's the burn-in's first.
spec fn Book.has_added_failure(self, before: Book, burn_in: BurnIn, citation: Citation) -> Bool {
  is_first = not before.first_failures.has(burn_in)
  is_number_new = every _, earlier in before.first_failures { earlier.number != citation.number }
  (every other: BurnIn {
    @first_failures.get(other)
      == if is_first and other == burn_in {
        some(citation)
      } else {
        before.first_failures.get(other)
      }
  })
    and @rework_list()
      == before.rework_list()
        + (if is_first and burn_in.number == 1 { [burn_in.serial] } else { [] })
    and if before.has_right_queue() and is_number_new { @has_right_queue() }
}

spec fn Book.has_recorded(self, before: Book, report: Report) -> Bool {
  citation = Citation { number: @result_count, test_name: report.test_name, node: report.node }
  key = (report.burn_in(), report.test_name)
  is_first_pass = not before.has_pass_after(before.last_cleared_at(key.0), key.0, report.test_name)
  @result_count == before.result_count + 1
    and identical(@openers, before.openers)
    and identical(@cleared_at, before.cleared_at)
    and match report.outcome {
      :failed => identical(@first_passes, before.first_passes)
        and @has_added_failure(before, report.burn_in(), citation)
      :passed => identical(@first_failures, before.first_failures)
        and identical(@queue, before.queue)
        and every other: (BurnIn, Name) {
          @first_passes.get(other)
            == if other == key and is_first_pass {
              some(citation)
            } else {
              before.first_passes.get(other)
            }
        }
    }
}

proof fn recording_extends_history(before: Book, after: Book, history: History, report: Report) {
  require before.summarizes(history),
    before.is_open(report.burn_in()),
    after.has_recorded(before, report)

  claim after.summarizes(history.after_report(report))

  next = history.after_report(report)
  prove next.results == history.results + [report] and next.openings == history.openings
  prove after.rework_list() == failed_in_order(next.results) by {
    listed_before(before, history, report.burn_in())
  }

  prove every index in 0..next.results.size { after.has_first_by(next.results[index], index + 1) }
  prove after.holds_firsts(next.results)
  prove holds_openings(after.openers, next)
  prove next.is_possible()
  prove after.has_right_queue()
}

proof fn same_firsts_give_same_verdict(book: Book, other: Book, burn_in: BurnIn, plan: Plan) {
  require book.first_failures.get(burn_in) == other.first_failures.get(burn_in)
  require book.last_cleared_at(burn_in) == other.last_cleared_at(burn_in)
  require every name in plan {
    book.first_passes.get((burn_in, name)) == other.first_passes.get((burn_in, name))
  }

  claim book.verdict(burn_in, plan) == other.verdict(burn_in, plan)

  filter_same(
    plan,
    name => not book.has_pass_after(book.last_cleared_at(burn_in), burn_in, name),
    name => not other.has_pass_after(other.last_cleared_at(burn_in), burn_in, name),
  )
}

// A server is on the rework list by the time that a later burn-in is open.
proof fn listed_before(book: Book, history: History, burn_in: BurnIn) {
  require book.summarizes(history), book.is_open(burn_in)

  claim failed_in_order(history.results).has(burn_in.serial)
    == (burn_in.number > 1 or book.first_failures.has(burn_in))

  first = BurnIn { serial: burn_in.serial, number: 1 }
  prove book.rework_list().has(burn_in.serial) == book.first_failures.has(first)
}

// ## Why a page of the queue is right

spec fn Book.is_failure_at(self, due: Due, index: Int) -> Bool {
  @first_failures.entry_list().get(index) is some(failure)
    and due.burn_in == failure.key
    and due.failure == failure.value
}

// Whether the page has the first of the queue's entries that are numbered above `after`.
spec fn Book.is_start_of_queue_above(self, page: QueuePage, after: Int) -> Bool {
  entries = sorted.entries_above(@queue.entries(), after)
  page.dues.size == min(entries.size, 1_000)
    and page.has_more == (entries.size > 1_000)
    and page.end == (if page.dues.is_empty() { after } else { entries[page.dues.size - 1].key })
    and every index, due in page.dues { @is_failure_at(due, entries[index].value) }
}

proof fn due_is_queued(book: Book, history: History, due: Due) {
  require book.summarizes(history)

  claim history.is_due(due) == any entry in book.queue.entries() {
    entry.key == due.failure.number and book.is_failure_at(due, entry.value)
  }

  if history.is_due(due) {
    prove book.has_first_by(history.results[due.failure.number - 1], due.failure.number)
  }
}

proof fn queue_page_is_right(book: Book, history: History, after: Size, page: QueuePage) {
  require book.summarizes(history), book.is_start_of_queue_above(page, after)

  claim is_right_queue_page(page, history, after)

  all = book.queue.entries()
  entries = sorted.entries_above(all, Int(after))
  sorted.ranges_split_at_key(all, sorted.WrappedKey { key: Int(after) })
  prove every later in 0..entries.size {
    every earlier in 0..later { entries[earlier].key < entries[later].key }
  }

  prove every index, due in page.dues { due.failure.number == entries[index].key }
  prove every due in page.dues { history.is_due(due) }
  prove every due: Due {
    if history.is_due(due) and due.failure.number > after {
      any entry in entries {
        entry.key == due.failure.number and book.is_failure_at(due, entry.value)
      }
    }
  } by {
    due_is_queued(book, history, due)
  }

  if page.has_more {
    next = book.due_at(entries[1_000].value)
    prove history.is_due(next) and next.failure.number > page.end
  }
}
