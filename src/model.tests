// A slow, plain model, written from SPEC.md's words. It keeps every result, reads them from the
// start for each answer, and calls nothing of the program's.
import sim

// There are few of each, so that generated results often overlap. `fan` isn't usually required.
pub type Server = s1 | s2
pub type Test = memory | disk | fan
pub type Node = a | b

pub const usual_tests: List<Test> = [:memory, :disk]

pub data Result { server: Server, test_kind: Test, has_passed: Bool, node: Node }

pub fn Result.line(self) -> Text {
  "RESULT {@server.name} {@test_kind.name} {if @has_passed { "PASS" } else { "FAIL" }} {@node.name}\n"
}

pub type Request = report(Result) | verdict(Server) | rework

pub fn Request.line(self) -> Text {
  match self {
    :report(result) => result.line()
    :verdict(server) => "VERDICT {server.name}\n"
    :rework => "REWORK\n"
  }
}

// Most requests are about one server and most results pass, so that all three verdicts come up.
pub fn random_request(is_result: Bool) -> Request {
  server: Server = if Sim.below(5) == 0 { :s2 } else { :s1 }
  if not is_result {
    return if Sim.below(4) == 0 { :rework } else { :verdict(server) }
  }

  :report(Result {
    server,
    test_kind: sim.one_of(Test.all),
    has_passed: Sim.below(5) > 0,
    node: sim.one_of(Node.all),
  })
}

// Runs a request, and returns its reply.
pub fn reply(edit history: List<Result>, request: Request) -> Text {
  match request {
    :report(result) => {
      history.push(result)
      "OK {history.size}\n"
    }
    :verdict(server) => verdict(history, server)
    :rework => rework_list(history)
  }
}

// The reply to `VERDICT server`.
pub fn verdict(history: [Result], server: Server, required: [Test] = usual_tests) -> Text {
  var missing = List<Test>(), last_pass = ""
  for kind in required { missing.push_unique(kind) }
  for index, result in history {
    if result.server != server { continue }
    citation = "{index + 1} {result.test_kind.name} {result.node.name}"
    if not result.has_passed { return "FAILED {citation}\n" }
    if missing.find(result.test_kind) is some(position) {
      _ = missing.remove(position)
      last_pass = citation
    }
  }

  if missing.is_empty() { return "PASSED {last_pass}\n" }
  "PENDING {missing.map(kind => kind.name).join(" ")}\n"
}

// The reply to `REWORK`.
pub fn rework_list(history: [Result]) -> Text {
  var lines = List<Text>()
  for result in history {
    if not result.has_passed { lines.push_unique("{result.server.name.upper_ascii()}\n") }
  }

  "{lines.join("")}END {lines.size}\n"
}
