// Says how a Book's fields stand for its history. This is bookkeeping for the proofs, and the rules
// themselves are in verdict_proofs.stet.
part of verdicts

pub spec fn Book.summarizes(self, history: History) -> Bool {
  @holds_firsts(history.results)
    and holds_openings(@openers, history)
    and @holds_clearings(history)
    and history.is_possible()
    and @has_right_queue()
}

// Whether the queue has just the failures of current burn-ins.
spec fn Book.has_right_queue(self) -> Bool {
  failures = @first_failures.entry_list()
  (every entry in @queue.entries() {
    burn_in = failures[entry.value].key
    entry.key == failures[entry.value].value.number
      and burn_in.number == @current_number(burn_in.serial)
  })
    and every index, failure in failures {
      if failure.key.number == @current_number(failure.key.serial) {
        @queue.get(failure.value.number) == index
      }
    }
}

// Whether each result is for an open burn-in, and each opening followed a failure of the one
// before.
spec fn History.is_possible(self) -> Bool {
  (every report in @results { @is_open(report.burn_in()) }) and every burn_in: BurnIn {
    if burn_in.number < @current_number(burn_in.serial) {
      has_failed(@results, @results.size, burn_in)
    }
  }
}

spec fn holds_openings(openers: Map<Serial, Openers>, history: History) -> Bool {
  (every serial: Serial {
    1 + (openers.get(serial)?.size else 0) == history.current_number(serial)
  })
    and every burn_in: BurnIn {
      history.opener(burn_in)
        == if openers.get(burn_in.serial) is some(names) {
          names.get(burn_in.number - 2)
        } else {
          none
        }
    }
}

// Whether the Book has the latest of each burn-in's clearings.
spec fn Book.holds_clearings(self, history: History) -> Bool {
  (every burn_in: BurnIn {
    0 <= @last_cleared_at(burn_in) <= history.results.size
      and @last_cleared_at(burn_in) == history.last_cleared_at(burn_in)
  })
    and every clearing in history.clearings {
      clearing.result_count <= @last_cleared_at(clearing.burn_in)
    }
}

// Whether the Book holds only real results, and has every first failure and first pass that counts.
spec fn Book.holds_firsts(self, results: [Report]) -> Bool {
  @result_count == results.size
    and @rework_list() == failed_in_order(results)
    and (every burn_in, citation in @first_failures {
      is_genuine(citation, results, burn_in, :failed)
    })
    and (every key, citation in @first_passes {
      citation.test_name == key.1 and is_genuine(citation, results, key.0, :passed)
    })
    and every index in 0..results.size { @has_first_by(results[index], index + 1) }
}

// Whether the Book has a result like this one, whose number is no later than `number`. It needn't
// have a pass that was cleared.
spec fn Book.has_first_by(self, report: Report, number: Int) -> Bool {
  cleared_at = @last_cleared_at(report.burn_in())
  match report.outcome {
    :failed => @first_failures.get(report.burn_in()) is some(first) and first.number <= number
    :passed => number <= cleared_at
      or (@first_passes.get((report.burn_in(), report.test_name)) is some(first)
        and cleared_at < first.number <= number)
  }
}

// The whole list that `rework_page` gives a part of.
spec fn Book.rework_list(self) -> [Serial] {
  first_burn_ins(@first_failures.keys()).map(burn_in => burn_in.serial)
}

spec fn first_burn_ins(burn_ins: [BurnIn]) -> [BurnIn] {
  burn_ins.filter(burn_in => burn_in.number == 1)
}

spec fn indexes_first_burn_ins(indexes: [FailureIndex], burn_ins: [BurnIn]) -> Bool {
  firsts = first_burn_ins(burn_ins)
  indexes.size == firsts.size and every position, index in indexes {
    index < burn_ins.size and burn_ins[index] == firsts[position]
  }
}
