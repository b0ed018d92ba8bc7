// The protocol as README.md gives it, which `parse` and `format` are proved to follow.
part of protocol

// ## Requests

spec fn is_name(word: [u8]) -> Bool {
  1 <= word.size <= 64 and every byte in word { 33 <= byte <= 126 }
}

spec fn is_request(words: [List<u8>]) -> Bool {
  match words {
    [verb, serial, test_name, outcome, node] => verb == "RESULT"
      and is_name(serial)
      and is_name(test_name)
      and (outcome == "PASS" or outcome == "FAIL")
      and is_name(node)
    [verb, word] => (verb == "VERDICT" and is_name(word))
      or (verb == "REWORK" and word.parse_digits(10) is some(skip) and skip <= Size.largest())
    [verb] => verb == "REWORK"
    else => false
  }
}

spec fn is_in_capitals(serial: [u8], word: [u8]) -> Bool {
  serial.size == word.size and every index, byte in word {
    serial[index] == if 'a' <= byte <= 'z' { byte - 32 } else { byte }
  }
}

spec fn spells_request(words: [List<u8>], request: Request) -> Bool {
  match request {
    :report(report) => words is [verb, serial, test_name, outcome, node]
      and verb == "RESULT"
      and is_in_capitals(report.serial, serial)
      and report.test_name == test_name
      and outcome == (if report.outcome is :passed { "PASS" } else { "FAIL" })
      and report.node == node
    :query(:verdict(serial)) =>
      words is [verb, word] and verb == "VERDICT" and is_in_capitals(serial, word)
    :query(:rework(skip)) => (words is [verb] and verb == "REWORK" and skip == 0)
      or (words is [verb, digits] and verb == "REWORK" and digits.parse_digits(10) == skip)
  }
}

spec fn server_in(request: Request?) -> Serial? {
  match request {
    some(:report(report)) => report.serial
    some(:query(:verdict(serial))) => serial
    some(:query(:rework(_))) | none => none
  }
}

// A failure can't hide under another mix of cases, and isn't charged to another server.
pub proof fn serial_in_any_case_names_one_server(line: [u8], other_line: [u8]) {
  claim if server_in(parse(line)) is some(server) and server_in(parse(other_line)) is some(other) {
    (server == other) == line.word_list()[1].equals_no_case_ascii(other_line.word_list()[1])
  }
}

// ## Replies

spec fn citation_line(verdict_word: [u8], citation: Citation) -> [u8] {
  verdict_word
    + " "
    + signed_decimal(citation.number)
    + " "
    + citation.test_name
    + " "
    + citation.node
    + "\n"
}

spec fn reply_bytes(reply: Reply) -> [u8] {
  match reply {
    :saved(number) => "OK " + signed_decimal(number) + "\n"
    :verdict(:failed(citation)) => citation_line("FAILED", citation)
    :verdict(:passed(citation)) => citation_line("PASSED", citation)
    :verdict(:pending(missing)) => "PENDING " + missing.join(" ") + "\n"
    :rework(page) => page.serials.flat_map(serial => serial.bytes + "\n")
      + (if page.has_more { "MORE " } else { "END " })
      + signed_decimal(page.end)
      + "\n"
  }
}
