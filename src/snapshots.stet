// Saves the Book as small rows. Saving it whole would take so much memory that the engine would
// give up on snapshots long before it stopped accepting results.
part of verdicts

// Burn-in 1 keeps the rows that earlier builds wrote, which have no burn-in number.
pub type Row =
  | result_count(Int)
  | first_failure(serial: Serial, citation: Citation)
  | first_pass(serial: Serial, test_name: Name, citation: Citation)
  | openers(serial: Serial, names: Openers)
  | later_failure(burn_in: BurnIn, citation: Citation)
  | later_pass(burn_in: BurnIn, test_name: Name, citation: Citation)
  | cleared_at(burn_in: BurnIn, result_count: Int)

pub Row is Bytes

// Earlier builds saved the Book whole, as this.
data WholeBook {
  result_count: Int = 0,
  first_failures: Map<Serial, Citation> = Map(),
  first_passes: Map<(Serial, Name), Citation> = Map(),
}

WholeBook is Bytes

fn failure_row(burn_in: BurnIn, citation: Citation) -> Row {
  if burn_in.number == 1 { return :first_failure(burn_in.serial, citation) }
  :later_failure(burn_in, citation)
}

fn pass_row(burn_in: BurnIn, test_name: Name, citation: Citation) -> Row {
  if burn_in.number == 1 { return :first_pass(burn_in.serial, test_name, citation) }
  :later_pass(burn_in, test_name, citation)
}

pub Book is InRows {
  fn each_row(self, save: fn(take Row)) {
    save(:result_count(@result_count))

    // The queue is rebuilt from the failures, which takes knowing each server's current burn-in.
    for serial, names in @openers { save(:openers(serial, names)) }
    for burn_in, citation in @first_failures { save(failure_row(burn_in, citation)) }
    for (burn_in, test_name), citation in @first_passes {
      save(pass_row(burn_in, test_name, citation))
    }

    for burn_in, count in @cleared_at { save(:cleared_at(burn_in, count)) }
  }

  fn restore(edit self, row: Row) {
    match row {
      :result_count(count) => @result_count = count
      :first_failure(serial, citation) => @add_failure(BurnIn { serial, number: 1 }, citation)
      :first_pass(serial, test_name, citation) =>
        @first_passes[(BurnIn { serial, number: 1 }, test_name)] = citation
      :openers(serial, names) => @openers[serial] = names
      :later_failure(burn_in, citation) => @add_failure(burn_in, citation)
      :later_pass(burn_in, test_name, citation) => @first_passes[(burn_in, test_name)] = citation
      :cleared_at(burn_in, count) => @cleared_at[burn_in] = count
    }
  }

  fn restore_whole(edit self, saved: [u8]) -> Bool {
    whole = bytes.try_decode<WholeBook>(saved) else return false
    self = Book { result_count: whole.result_count }
    for serial, citation in whole.first_failures { @restore(:first_failure(serial, citation)) }
    for (serial, test_name), citation in whole.first_passes {
      @restore(:first_pass(serial, test_name, citation))
    }

    true
  }
}

// ## What's saved reads back as it was

// Whether this is what the first `count` rows of `book` hold.
spec fn Book.holds_first_rows(self, book: Book, count: Int) -> Bool {
  openers = book.openers.entry_list()
  failures = book.first_failures.entry_list()
  passes = book.first_passes.entry_list()
  clearings = book.cleared_at.entry_list()
  failures_start = 1 + openers.size
  passes_start = failures_start + failures.size
  clearings_start = passes_start + passes.size
  0 <= count <= clearings_start + clearings.size
    and (count == 0 or @result_count == book.result_count)
    and @openers.entry_list() == openers[..min(max(count - 1, 0), openers.size)]
    and @first_failures.entry_list()
      == failures[..min(max(count - failures_start, 0), failures.size)]
    and @first_passes.entry_list() == passes[..min(max(count - passes_start, 0), passes.size)]
    and @cleared_at.entry_list() == clearings[..max(count - clearings_start, 0)]
}

spec fn Book.has_distinct_failure_numbers(self) -> Bool {
  failures = @first_failures.entry_list()
  every later in 0..failures.size {
    every earlier in 0..later {
      failures[earlier].value.number != failures[later].value.number
    }
  }
}

proof fn same_failures_give_same_rework(book: Book, other: Book) {
  require identical(book.first_failures, other.first_failures)

  claim identical(book.rework, other.rework)
}

// Saves a Book and loads it, as the engine does. Nothing calls this, but a claim can't edit a Book.
pub fn reloaded(book: Book) -> Book {
  // `identical` compares the order of a Map too, which is the order of the rework list.
  claim identical(Book { ..result, queue: book.queue }, book)

  // The queue's blocks may be cut in other places, but it has the same servers.
  claim every history: History {
    if book.summarizes(history) { result.summarizes(history) }
  }

  proof maps_go_by_entries()
  var loaded = Book.new(), count = 0
  book.each_row(row => {
    invariant loaded.holds_first_rows(book, count)
    invariant if book.has_distinct_failure_numbers() { loaded.has_right_queue() }

    loaded.restore(row)
    count += 1
  })

  prove identical(loaded.first_failures, book.first_failures)
  proof same_failures_give_same_rework(loaded, book)
  loaded
}

pub proof fn row_reads_back(row: Row) { claim bytes.try_decode<Row>(bytes.encode(row)) == row }
