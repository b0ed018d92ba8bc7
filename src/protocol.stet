// Turns lines into requests, and replies into lines. README.md describes the protocol.
part protocol_proofs

import ./engine { Reply, Request }
import ./results {
  BurnIn, BurnInNumber, Citation, Name, Outcome, Report, Retest, Serial, UnnumberedFailure,
}
import ./verdicts { Book, Due, History, Plan, QueuePage, ReworkPage, Verdict }

pub const max_line_size = 1_024

// Every error ends its connection.
pub const err_bad: Str = "ERR bad\n"
pub const err_unopened: Str = "ERR unopened\n"
pub const err_down: Str = "ERR down\n"

pub fn parse(line: [u8]) -> Request? {
  spec words = line.word_list()
  claim (result is not none) == (is_utf8(line) and is_request(words))
  claim if result is some(request) { spells_request(words, request) }

  // A line whose outcome is FAIL is never taken for a pass, or for anything but a failure. In a
  // RETEST, that word is a technician's name.
  claim if result is some(request)
      and words.size > 3
      and words[0] != "RETEST"
      and words[3] == "FAIL" {
    request is :report(Report { outcome: :failed, .. }) | :unnumbered_failure(_)
  }

  match (try line.utf8()).words().list() {
    // With no number, a FAIL goes to the current burn-in, so that a node that doesn't send numbers
    // can't hide a failure. A PASS goes to burn-in 1, so that a late one can't pass a retest.
    ["RESULT", serial, test_name, "FAIL", node] => :unnumbered_failure(UnnumberedFailure {
      serial: try parse_serial(serial),
      test_name: try Name.of(test_name),
      node: try Name.of(node),
    })
    ["RESULT", serial, test_name, "PASS", node] =>
      :report(try parse_report(serial, test_name, :passed, node, 1))
    ["RESULT", serial, test_name, outcome, node, number] => {
      burn_in_number = try parse_burn_in_number(number)
      :report(try parse_report(serial, test_name, try parse_outcome(outcome), node, burn_in_number))
    }
    ["RETEST", serial, number, technician] => :retest(Retest {
      burn_in: try parse_burn_in(serial, try parse_burn_in_number(number)),
      technician: try Name.of(technician),
    })
    ["CLEAR", serial, number] => :clear(try parse_burn_in(serial, try parse_burn_in_number(number)))
    ["VERDICT", serial] => :query(:verdict(try parse_burn_in(serial, 1)))
    ["VERDICT", serial, number] =>
      :query(:verdict(try parse_burn_in(serial, try parse_burn_in_number(number))))
    ["STATUS", serial] => :query(:status(try parse_serial(serial)))
    ["REWORK"] => :query(:rework(0))
    ["REWORK", skip] => :query(:rework(try parse_size(skip)))
    ["QUEUE"] => :query(:queue(0))
    ["QUEUE", after] => :query(:queue(try parse_size(after)))
    else => none
  }
}

fn parse_report(
  serial: Str,
  test_name: Str,
  outcome: Outcome,
  node: Str,
  burn_in_number: BurnInNumber,
) -> Report? {
  Report {
    serial: try parse_serial(serial),
    test_name: try Name.of(test_name),
    outcome,
    node: try Name.of(node),
    burn_in_number,
  }
}

fn parse_burn_in(serial: Str, number: BurnInNumber) -> BurnIn? {
  BurnIn { serial: try parse_serial(serial), number }
}

fn parse_serial(word: Str) -> Serial? { Serial.of(word.upper_ascii()) }

fn parse_burn_in_number(word: Str) -> BurnInNumber? { BurnInNumber.of(try word.parse_digits(10)) }

fn parse_size(word: Str) -> Size? { Size.of(try word.parse_digits(10)) }

table parse_outcome(word: Str) -> Outcome? {
  "PASS" => :passed
  "FAIL" => :failed
  else   => none
}

pub fn format(reply: Reply) -> Text {
  claim result == reply_bytes(reply)

  // No other reply begins as a pass or an acknowledgment does, whatever a server is called.
  claim result.starts_with("PASSED ") == (reply is :verdict(:passed(_)))
  claim result.starts_with("OK ") == (reply is :saved(_))

  match reply {
    :saved(number) => "OK {number}\n"
    :unopened => err_unopened
    :opened(number, technician) => "OPENED {number} {technician}\n"
    :cleared(number) => "CLEARED {number}\n"
    :refused(current) => "REFUSED {current}\n"
    :verdict(verdict) => format_verdict(verdict)
    :status(current, verdict) => "BURNIN {current} {format_verdict(verdict)}"
    :rework(page) => format_rework_page(page)
    :queue(page) => format_queue_page(page)
  }
}

fn format_verdict(verdict: Verdict) -> Text {
  match verdict {
    :pending(missing) => "PENDING {missing.join(" ")}\n"
    :passed(citation) => "PASSED {format_citation(citation)}\n"
    :failed(citation) => "FAILED {format_citation(citation)}\n"
  }
}

fn format_citation(citation: Citation) -> Text {
  "{citation.number} {citation.test_name} {citation.node}"
}

// Only the last line has a space in it, so no serial number can be taken for it.
fn format_rework_page(page: ReworkPage) -> Text {
  claim result
    == page.serials.flat_map(serial => serial.bytes + "\n") + page_end_line(page.has_more, page.end)

  var output = ""
  for serial in page.serials { output.add("{serial}\n") }
  output.add(format_page_end(page.has_more, page.end))
  output
}

fn format_queue_page(page: QueuePage) -> Text {
  claim result == page.dues.flat_map(due_line) + page_end_line(page.has_more, page.end)
  claim result.size > 0 and result[0] is 'D' | 'M' | 'E'

  var output = ""
  for due in page.dues { output.add(format_due(due)) }
  output.add(format_page_end(page.has_more, page.end))
  output
}

fn format_due(due: Due) -> Text {
  claim result == due_line(due)

  "DUE {due.burn_in.serial} {due.burn_in.number} {format_citation(due.failure)}\n"
}

fn format_page_end(has_more: Bool, end: Int) -> Text {
  "{if has_more { "MORE" } else { "END" }} {end}\n"
}
