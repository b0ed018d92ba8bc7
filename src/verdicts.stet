// The open burn-ins, and the results that can decide their verdicts. Nothing here waits, and no
// other module can change them.
part book_invariants, snapshots, verdict_lemmas, verdict_proofs

import bytes { Bytes }
import sorted { SortedMap }
import server/state_machine { InRows }
import ./results {
  BurnIn, BurnInNumber, Citation, Name, Outcome, Report, Retest, Serial, UnnumberedFailure,
}

const page_size = 1_000

// The tests that a server has to pass. If there were none, it would pass with nothing to cite.
pub type Plan = List<Name> where it.size > 0

pub type Verdict = pending(missing: List<Name>) | passed(Citation) | failed(Citation)

// Part of the rework list. `end` is how many servers the list has up to the end of this page.
pub data ReworkPage { serials: List<Serial>, end: Size, has_more: Bool }

// A server that awaits rework: its current burn-in, and the failure that decided it.
pub data Due { burn_in: BurnIn, failure: Citation }

// Part of the queue. The next page is the one after the result that's numbered `end`.
pub data QueuePage { dues: List<Due>, end: Int, has_more: Bool }

// A position in a Book's `first_failures`, which only grows at its end. It takes less memory than
// another copy of the serial number would.
type FailureIndex = Size

// Who opened each of a server's burn-ins, from the second on.
pub type Openers = List<Name> where it.size < 999

// A burn-in keeps its first failure, and each test's first pass since it was last cleared. So any
// other result only uses up a number, and takes no room. Verdicts aren't stored, so they always
// follow the Plan that's in force.
pub type Book {
  result_count: Int = 0,
  first_failures: Map<BurnIn, Citation> = Map(),
  first_passes: Map<(BurnIn, Name), Citation> = Map(),
  // The result count when a burn-in was last cleared. Its passes up to that number don't count.
  // Each stays in `first_passes` until a new pass replaces it, so nothing has to search for them.
  cleared_at: Map<BurnIn, Int> = Map(),
  openers: Map<Serial, Openers> = Map(),
  // The failures of burn-in 1. Every server that ever failed has just one of those.
  rework: List<FailureIndex> = [],
  // The failures of current burn-ins, by their result numbers.
  queue: SortedMap<Int, FailureIndex> = SortedMap.new(),
}
  claim @queue.is_valid()
  claim every entry in @queue.entries() { entry.value < @first_failures.size }
  claim indexes_first_burn_ins(@rework, @first_failures.keys())

pub fn Book.new() -> Book {
  claim result.summarizes(no_history())

  Book {}
}

pub fn Book.current_number(self, serial: Serial) -> BurnInNumber {
  if @openers.get(serial) is some(names) { 1 + names.size } else { 1 }
}

pub fn Book.current_burn_in(self, serial: Serial) -> BurnIn {
  BurnIn { serial, number: @current_number(serial) }
}

pub fn Book.is_open(self, burn_in: BurnIn) -> Bool {
  burn_in.number <= @current_number(burn_in.serial)
}

// Returns the result's number.
pub fn Book.record(edit self, report: Report) -> Int {
  proved require @is_open(report.burn_in())
  claim result == @result_count == old @result_count + 1
  claim every history: History {
    if (old self).summarizes(history) {
      @summarizes(history.after_report(report)) and result == history.results.size + 1
    }
  } by {
    recording_extends_history(old self, self, history, report)
  }

  // A result belongs to its own burn-in alone.
  claim every burn_in: BurnIn {
    every plan: Plan {
      if burn_in != report.burn_in() {
        @verdict(burn_in, plan) == (old self).verdict(burn_in, plan)
      }
    }
  } by {
    same_firsts_give_same_verdict(self, old self, burn_in, plan)
  }

  // A failed burn-in never ships a server, and its verdict goes on citing the same result.
  claim every burn_in: BurnIn {
    every plan: Plan {
      if (old self).verdict(burn_in, plan) is :failed(citation) {
        @verdict(burn_in, plan) == :failed(citation)
      }
    }
  }

  // The rework list only grows at its end, so a reader who goes page by page misses nothing.
  claim @rework_list().first_items((old self).rework_list().size) == (old self).rework_list()

  @result_count += 1
  citation = Citation { number: @result_count, test_name: report.test_name, node: report.node }
  match report.outcome {
    :failed => @add_failure(report.burn_in(), citation)
    :passed => @add_pass(report.burn_in(), citation)
  }

  @result_count
}

fn Book.add_failure(edit self, burn_in: BurnIn, citation: Citation) {
  claim @has_added_failure(old self, burn_in, citation)

  if @first_failures.has(burn_in) { return }

  index = @first_failures.size
  if burn_in.number == @current_number(burn_in.serial) { _ = @queue.put(citation.number, index) }
  if burn_in.number == 1 { @rework.push(index) }
  @first_failures[burn_in] = citation
}

fn Book.add_pass(edit self, burn_in: BurnIn, citation: Citation) {
  cleared_at = @last_cleared_at(burn_in)
  edit first = @first_passes.get_or_insert((burn_in, citation.test_name), citation)
  if first.number <= cleared_at { first = citation }
}

fn Book.last_cleared_at(self, burn_in: BurnIn) -> Int { @cleared_at.get(burn_in) else 0 }

// Starts a burn-in over. Returns false if it isn't open, or if it has failed, since that's final.
pub fn Book.clear(edit self, burn_in: BurnIn) -> Bool {
  claim every history: History {
    if (old self).summarizes(history) {
      result == history.can_clear(burn_in) and @summarizes(history.after_clear(burn_in))
    }
  }

  // No number is used up, and the openers, the rework list and the queue are left alone.
  claim identical(self, Book { ..old self, cleared_at: @cleared_at })
  claim result or identical(self, old self)

  // Every test is missing again, whichever are required.
  claim every history: History {
    every plan: Plan {
      if result and (old self).summarizes(history) { @verdict(burn_in, plan) == :pending(plan) }
    }
  }

  // No failure is erased, and no other burn-in's verdict changes.
  claim every other: BurnIn {
    every plan: Plan {
      if other != burn_in or (old self).verdict(other, plan) is :failed(_) {
        @verdict(other, plan) == (old self).verdict(other, plan)
      }
    }
  } by {
    if other != burn_in { same_firsts_give_same_verdict(self, old self, other, plan) }
  }

  if not @is_open(burn_in) or @first_failures.has(burn_in) { return false }

  @cleared_at[burn_in] = @result_count
  true
}

// Opens the burn-in if the one before it is current and has failed, and otherwise does nothing.
pub fn Book.retest(edit self, retest: Retest) {
  claim every history: History {
    if (old self).summarizes(history) { @summarizes(history.after_retest(retest)) }
  }

  // No failure is erased, and no server leaves the rework list.
  claim every burn_in: BurnIn {
    every plan: Plan { @verdict(burn_in, plan) == (old self).verdict(burn_in, plan) }
  }

  claim @rework_list() == (old self).rework_list()

  // Only a failure lets a server start again, and then it has every test still to pass.
  claim every burn_in: BurnIn {
    if @is_open(burn_in) != (old self).is_open(burn_in) {
      burn_in == retest.burn_in
        and @first_failures.has(BurnIn { ..burn_in, number: burn_in.number - 1 })
        and every history: History {
          every plan: Plan {
            if (old self).summarizes(history) { @verdict(burn_in, plan) == :pending(plan) }
          }
        }
    }
  }

  current = @current_burn_in(retest.burn_in.serial)
  if retest.burn_in.number != current.number + 1 { return }
  failure = @first_failures.get(current) else return

  _ = @queue.remove(failure.number)
  @openers.get_or_insert(current.serial, []).push(retest.technician)
}

// The technician who opened a burn-in. It's none for burn-in 1, and for one that isn't open.
pub fn Book.opener(self, burn_in: BurnIn) -> Name? {
  claim every history: History {
    if @summarizes(history) { result == history.opener(burn_in) }
  }

  (try @openers.get(burn_in.serial)).get(burn_in.number - 2)
}

pub fn Book.verdict(self, burn_in: BurnIn, plan: Plan) -> Verdict {
  claim never panics
  claim every history: History {
    if @summarizes(history) { is_right_verdict(result, history, burn_in, plan) }
  }

  if @first_failures.get(burn_in) is some(failure) { return :failed(failure) }

  cleared_at = @last_cleared_at(burn_in)
  missing = plan.filter(test_name => not @has_pass_after(cleared_at, burn_in, test_name))
  if not missing.is_empty() { return :pending(missing) }

  passes = plan.map(test_name => @first_passes[(burn_in, test_name)])
  :passed(passes.max_by(pass => pass.number) else panic("a plan has at least one test"))
}

fn Book.has_pass_after(self, number: Int, burn_in: BurnIn, test_name: Name) -> Bool {
  @first_passes.get((burn_in, test_name)) is some(pass) and pass.number > number
}

// Lists the failed servers after the first `skip`, in the order in which they failed.
pub fn Book.rework_page(self, skip: Size) -> ReworkPage {
  claim never panics

  spec all = @rework_list()
  claim result.serials == all[min(skip, all.size)..result.end]
  claim result.has_more == (result.end < all.size)
  claim if result.has_more { result.serials.size == page_size }
  claim every history: History {
    if @summarizes(history) { is_right_rework_page(result, history.results, skip) }
  }

  total = @rework.size
  end = min(skip + page_size, total)
  var serials = List<Serial>()
  for position in skip..end {
    serials.push(@first_failures.key_at(@rework[position]).serial)
  }

  ReworkPage { serials, end, has_more: end < total }
}

// Lists the servers whose current burn-in was failed by a result that's numbered above `after`.
pub fn Book.queue_page(self, after: Size) -> QueuePage {
  claim never panics
  claim @is_start_of_queue_above(result, after)
  claim every history: History {
    if @summarizes(history) { is_right_queue_page(result, history, after) }
  } by {
    queue_page_is_right(self, history, after, result)
  }

  var dues = List<Due>(), end: Int = after
  spec entries = sorted.entries_above(@queue.entries(), Int(after))
  for entry in @queue.iter().greater_than(after) {
    invariant _rest.is_valid()
      and dues.size <= page_size
      and dues.size <= entries.size
      and _rest.remaining() == entries[dues.size..]
    invariant every index, due in dues { @is_failure_at(due, entries[index].value) }
    invariant end == if dues.is_empty() { after } else { entries[dues.size - 1].key }

    if dues.size == page_size { return QueuePage { dues, end, has_more: true } }
    dues.push(@due_at(entry.value))
    end = entry.key
  }

  QueuePage { dues, end, has_more: false }
}

fn Book.due_at(self, index: FailureIndex) -> Due {
  Due { burn_in: @first_failures.key_at(index), failure: @first_failures.value_at(index) }
}
