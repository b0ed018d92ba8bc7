// The results that can decide a verdict. Nothing here waits, and no other module can change them.
part snapshots, verdict_proofs

import bytes { Bytes }
import server/state_machine { InRows }
import ./results { Citation, Name, Outcome, Report, Serial }

const page_size = 1_000

// The tests that a server has to pass. If there were none, it would pass with nothing to cite.
pub type Plan = List<Name> where it.size > 0

pub type Verdict = pending(missing: List<Name>) | passed(Citation) | failed(Citation)

// Part of the rework list. `end` is how many servers the list has up to the end of this page.
pub data Page { serials: List<Serial>, end: Size, has_more: Bool }

// Only firsts are kept, so a repeated result changes nothing and takes no room. Verdicts aren't
// stored, so they always follow the Plan that's in force.
pub type Book {
  result_count: Int = 0,
  first_failures: Map<Serial, Citation> = Map(),
  first_passes: Map<(Serial, Name), Citation> = Map(),
}

pub fn Book.new() -> Book {
  claim result.summarizes([])

  Book {}
}

// Returns the result's number.
pub fn Book.record(edit self, report: Report) -> Int {
  claim result == @result_count == old @result_count + 1
  claim every history: History {
    if (old self).summarizes(history.results) {
      @summarizes(history.results + [report]) and result == history.results.size + 1
    }
  }

  // A failed server never ships, and its verdict goes on citing the same result.
  claim every serial: Serial {
    every plan: Plan {
      if (old self).verdict(serial, plan) is :failed(citation) {
        @verdict(serial, plan) == :failed(citation)
      }
    }
  }

  // The rework list only grows at its end, so a reader who goes page by page misses nothing.
  claim @rework_list().first_items((old self).rework_list().size) == (old self).rework_list()

  @result_count += 1
  citation = Citation { number: @result_count, test_name: report.test_name, node: report.node }
  match report.outcome {
    :failed => _ = @first_failures.get_or_insert(report.serial, citation)
    :passed => _ = @first_passes.get_or_insert((report.serial, report.test_name), citation)
  }

  @result_count
}

pub fn Book.verdict(self, serial: Serial, plan: Plan) -> Verdict {
  claim never panics
  claim every history: History {
    if @summarizes(history.results) { is_right_verdict(result, history.results, serial, plan) }
  }

  if @first_failures.get(serial) is some(failure) { return :failed(failure) }

  missing = plan.filter(test_name => not @first_passes.has((serial, test_name)))
  if not missing.is_empty() { return :pending(missing) }

  passes = plan.map(test_name => @first_passes[(serial, test_name)])
  :passed(passes.max_by(pass => pass.number) else panic("a plan has at least one test"))
}

// Lists the failed servers after the first `skip`, in the order in which they failed.
pub fn Book.rework_page(self, skip: Size) -> Page {
  claim never panics

  spec all = @rework_list()
  claim result.serials == all[min(skip, all.size)..result.end]
  claim result.has_more == (result.end < all.size)
  claim if result.has_more { result.serials.size == page_size }
  claim every history: History {
    if @summarizes(history.results) { is_right_page(result, history.results, skip) }
  }

  total = @first_failures.size
  end = min(skip + page_size, total)
  var serials = List<Serial>()
  for position in skip..end { serials.push(@first_failures.key_at(position)) }
  Page { serials, end, has_more: end < total }
}
