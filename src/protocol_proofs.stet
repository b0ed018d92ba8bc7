// The protocol as README.md gives it, which `parse` and `format` are proved to follow.
part of protocol

// ## Requests

spec fn is_name(word: [u8]) -> Bool {
  1 <= word.size <= 64 and every byte in word { 33 <= byte <= 126 }
}

spec fn is_burn_in_number(word: [u8]) -> Bool {
  word.parse_digits(10) is some(number) and 1 <= number <= 999
}

// Whether a line has this many words, or else a burn-in number after them.
spec fn ends_with_optional_number(words: [List<u8>], size: Int) -> Bool {
  words.size == size
    or (words.size == size + 1 and words.last() is some(word) and is_burn_in_number(word))
}

spec fn is_request(words: [List<u8>]) -> Bool {
  verb = words.first() else return false
  if verb == "RESULT" {
    ends_with_optional_number(words, 5)
      and is_name(words[1])
      and is_name(words[2])
      and (words[3] == "PASS" or words[3] == "FAIL")
      and is_name(words[4])
  } else if verb == "RETEST" {
    words.size == 4 and is_name(words[1]) and is_burn_in_number(words[2]) and is_name(words[3])
  } else if verb == "CLEAR" {
    words.size == 3 and is_name(words[1]) and is_burn_in_number(words[2])
  } else if verb == "VERDICT" {
    ends_with_optional_number(words, 2) and is_name(words[1])
  } else if verb == "STATUS" {
    words.size == 2 and is_name(words[1])
  } else {
    (verb == "REWORK" or verb == "QUEUE")
      and (words.size == 1
        or (words.size == 2 and words[1].parse_digits(10) is some(skip) and skip <= Size.largest()))
  }
}

spec fn is_in_capitals(serial: [u8], word: [u8]) -> Bool {
  serial.size == word.size and every index, byte in word {
    serial[index] == if 'a' <= byte <= 'z' { byte - 32 } else { byte }
  }
}

// Whether a line that may end with a number after this many words gives that one.
spec fn spells_optional_number(words: [List<u8>], size: Int, number: Int, if_absent: Int) -> Bool {
  (words.size == size and number == if_absent)
    or (words.size == size + 1
      and words.last() is some(digits)
      and digits.parse_digits(10) == number)
}

spec fn spells_request(words: [List<u8>], request: Request) -> Bool {
  match request {
    :report(report) => words is [verb, serial, test_name, outcome, node, ..]
      and verb == "RESULT"
      and is_in_capitals(report.serial, serial)
      and report.test_name == test_name
      and outcome == (if report.outcome is :passed { "PASS" } else { "FAIL" })
      and report.node == node
      and spells_optional_number(words, 5, report.burn_in_number, if_absent: 1)
      and (words.size == 6 or outcome == "PASS")
    :unnumbered_failure(failure) => words is [verb, serial, test_name, outcome, node]
      and verb == "RESULT"
      and is_in_capitals(failure.serial, serial)
      and failure.test_name == test_name
      and outcome == "FAIL"
      and failure.node == node
    :retest(retest) => words is [verb, serial, digits, technician]
      and verb == "RETEST"
      and is_in_capitals(retest.burn_in.serial, serial)
      and digits.parse_digits(10) == retest.burn_in.number
      and retest.technician == technician
    :clear(burn_in) => words is [verb, serial, digits]
      and verb == "CLEAR"
      and is_in_capitals(burn_in.serial, serial)
      and digits.parse_digits(10) == burn_in.number
    :query(:verdict(burn_in)) => words is [verb, serial, ..]
      and verb == "VERDICT"
      and is_in_capitals(burn_in.serial, serial)
      and spells_optional_number(words, 2, burn_in.number, if_absent: 1)
    :query(:status(serial)) =>
      words is [verb, word] and verb == "STATUS" and is_in_capitals(serial, word)
    :query(:rework(skip)) => words is [verb, ..]
      and verb == "REWORK"
      and spells_optional_number(words, 1, skip, if_absent: 0)
    :query(:queue(after)) => words is [verb, ..]
      and verb == "QUEUE"
      and spells_optional_number(words, 1, after, if_absent: 0)
  }
}

spec fn server_in(request: Request?) -> Serial? {
  match request {
    some(:report(report)) => report.serial
    some(:unnumbered_failure(failure)) => failure.serial
    some(:retest(retest)) => retest.burn_in.serial
    some(:clear(burn_in) | :query(:verdict(burn_in))) => burn_in.serial
    some(:query(:status(serial))) => serial
    some(:query(:rework(_) | :queue(_))) | none => none
  }
}

// A failure can't hide under another mix of cases, and isn't charged to another server.
pub proof fn serial_in_any_case_names_one_server(line: [u8], other_line: [u8]) {
  claim if server_in(parse(line)) is some(server) and server_in(parse(other_line)) is some(other) {
    (server == other) == line.word_list()[1].equals_no_case_ascii(other_line.word_list()[1])
  }
}

// ## What a line does to its server

// Once a FAIL has been recorded, STATUS says that its server has failed, unless the line named an
// earlier burn-in.
pub proof fn recorded_failure_stops_its_server(
  line: [u8],
  request: Request,
  history: History,
  book_after: Book,
  plan: Plan,
) {
  require parse(line) == request, book_after.summarizes(engine.extended(history, [request]))

  words = line.word_list()
  was_recorded = engine.extended(history, [request]).results.size > history.results.size
  claim if was_recorded and words[3] == "FAIL" and server_in(request) is some(serial) {
    current = book_after.current_burn_in(serial)
    book_after.verdict(current, plan) is :failed(_)
      or (words.size == 6 and words[5].parse_digits(10) is some(named) and named < current.number)
  }
}

// A PASS with no number adds no result to a retest, and a burn-in is judged only by its own.
pub proof fn unnumbered_pass_never_counts_for_a_retest(
  line: [u8],
  request: Request,
  history: History,
) {
  require parse(line) == request, line.word_list() is [_, _, _, outcome, _] and outcome == "PASS"

  claim every index, report in engine.extended(history, [request]).results {
    if index >= history.results.size { report.burn_in_number == 1 }
  }
}

// ## Replies

spec fn citation_line(start: [u8], citation: Citation) -> [u8] {
  start
    + " "
    + signed_decimal(citation.number)
    + " "
    + citation.test_name
    + " "
    + citation.node
    + "\n"
}

spec fn verdict_line(verdict: Verdict) -> [u8] {
  match verdict {
    :failed(citation) => citation_line("FAILED", citation)
    :passed(citation) => citation_line("PASSED", citation)
    :pending(missing) => "PENDING " + missing.join(" ") + "\n"
  }
}

spec fn due_line(due: Due) -> [u8] {
  citation_line("DUE " + due.burn_in.serial + " " + signed_decimal(due.burn_in.number), due.failure)
}

spec fn page_end_line(has_more: Bool, end: Int) -> [u8] {
  (if has_more { "MORE " } else { "END " }) + signed_decimal(end) + "\n"
}

spec fn reply_bytes(reply: Reply) -> [u8] {
  match reply {
    :saved(number) => "OK " + signed_decimal(number) + "\n"
    :unopened => "ERR unopened\n"
    :opened(number, technician) => "OPENED " + signed_decimal(number) + " " + technician + "\n"
    :cleared(number) => "CLEARED " + signed_decimal(number) + "\n"
    :refused(current) => "REFUSED " + signed_decimal(current) + "\n"
    :verdict(verdict) => verdict_line(verdict)
    :status(current, verdict) => "BURNIN " + signed_decimal(current) + " " + verdict_line(verdict)
    :rework(page) =>
      page.serials.flat_map(serial => serial.bytes + "\n") + page_end_line(page.has_more, page.end)
    :queue(page) => page.dues.flat_map(due_line) + page_end_line(page.has_more, page.end)
  }
}
