// The results that can decide a verdict. Nothing here waits, and no other module can change them.
import bytes { Bytes }
import ./results { Citation, Report, Serial }

pub type Book { result_count: Int = 0, first_failures: Map<Serial, Citation> = Map() }

pub Book is Bytes

pub fn Book.new() -> Book { Book {} }

// Returns the result's number.
pub fn Book.record(edit self, report: Report) -> Int {
  @result_count += 1
  if report.outcome is :failed and not @first_failures.has(report.serial) {
    @first_failures[report.serial] = Citation {
      number: @result_count,
      test_name: report.test_name,
      node: report.node,
    }
  }

  @result_count
}
