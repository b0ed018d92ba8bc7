// A slow, plain model, written from the words of the rules and not from the code. It keeps every
// result and opening, reads them all for each answer, and calls nothing of the program's.
import sim

// There are few of each, so that generated results often overlap. `fan` isn't usually required.
pub type Server = s1 | s2
pub type Test = memory | disk | fan
pub type Node = a | b
pub type Technician = ann | bob

pub const usual_tests: List<Test> = [:memory, :disk]
pub const unopened: Str = "ERR unopened\n"

pub data Result { server: Server, test_kind: Test, has_passed: Bool, node: Node }
pub data Retest { server: Server, burn_in: Int, technician: Technician }

// Each result is kept with its burn-in. `discarded` has the positions of those that were cleared.
pub data History {
  results: List<(Result, Int)> = [],
  openings: List<Retest> = [],
  discarded: List<Int> = [],
}

pub type Request =
  | report(Result, number: Int?)
  | retest(Retest)
  | clear(Server, burn_in: Int)
  | verdict(Server, burn_in: Int)
  | status(Server)
  | rework
  | queue(after: Int)

pub fn Request.line(self) -> Text {
  match self {
    :report(result, number) => {
      outcome = if result.has_passed { "PASS" } else { "FAIL" }
      words = "{result.server.name} {result.test_kind.name} {outcome} {result.node.name}"
      if number is some(burn_in) { "RESULT {words} {burn_in}\n" } else { "RESULT {words}\n" }
    }
    :retest(retest) => "RETEST {retest.server.name} {retest.burn_in} {retest.technician.name}\n"
    :clear(server, burn_in) => "CLEAR {server.name} {burn_in}\n"
    :verdict(server, burn_in) => "VERDICT {server.name}{ending(burn_in)}"
    :status(server) => "STATUS {server.name}\n"
    :rework => "REWORK\n"
    :queue(after) => "QUEUE {after}\n"
  }
}

fn ending(burn_in: Int) -> Text {
  if burn_in == 1 { "\n" } else { " {burn_in}\n" }
}

// With `first_burn_ins`, most results pass, so that all three verdicts come up. With `retests`,
// most fail, so that later burn-ins open. With `clears`, few fail, so that most clearings are done.
pub type Workload = first_burn_ins | retests | clears

// Most requests are about one server, so that they race.
pub fn Workload.random_request(self, is_result: Bool) -> Request {
  server: Server = if Sim.below(5) == 0 { :s2 } else { :s1 }
  match self {
    :first_burn_ins if is_result => :report(random_result(server, Sim.below(5) > 0), none)
    :first_burn_ins => if Sim.below(4) == 0 { :rework } else { :verdict(server, 1) }
    :retests if is_result =>
      :report(random_result(server, Sim.below(3) == 0), sim.one_of([none, some(1), some(2)]))
    :retests => match Sim.below(6) {
      0 => :verdict(server, 2)
      1 => :status(server)
      2 => :queue(Sim.below(2))
      else => :retest(Retest {
        server,
        burn_in: sim.one_of([2, 2, 3]),
        technician: sim.one_of(Technician.all),
      })
    }
    :clears if is_result => :report(random_result(server, Sim.below(8) > 0), none)
    :clears => if Sim.below(2) == 0 { :clear(server, 1) } else { :status(server) }
  }
}

fn random_result(server: Server, has_passed: Bool) -> Result {
  Result { server, test_kind: sim.one_of(Test.all), has_passed, node: sim.one_of(Node.all) }
}

// What to ask once the clients have finished, so that a lost result, opening or clearing shows too.
pub const audit: List<Request> = [
  :verdict(:s1, 1),
  :verdict(:s2, 1),
  :status(:s1),
  :status(:s2),
  :rework,
  :queue(0),
]

// Runs a request, and returns its reply.
pub fn reply(edit history: History, request: Request, required: [Test] = usual_tests) -> Text {
  match request {
    :report(result, number) => {
      burn_in = history.burn_in_of(result, number)
      if burn_in > history.current(result.server) { return unopened }
      history.results.push((result, burn_in))
      "OK {history.results.size}\n"
    }
    :retest(retest) => history.retest(retest)
    :clear(server, burn_in) => history.clear(server, burn_in)
    :verdict(server, burn_in) => history.verdict(server, burn_in, required)
    :status(server) => {
      current = history.current(server)
      "BURNIN {current} {history.verdict(server, current, required)}"
    }
    :rework => history.rework_list()
    :queue(after) => history.queue(after)
  }
}

pub fn History.current(self, server: Server) -> Int {
  @openings.filter(opening => opening.server == server).map(opening => opening.burn_in).max() else 1
}

// With no number, a failure belongs to the current burn-in, and a pass to the first.
pub fn History.burn_in_of(self, result: Result, number: Int?) -> Int {
  number else (if result.has_passed { 1 } else { @current(result.server) })
}

fn History.retest(edit self, retest: Retest) -> Text {
  for opening in @openings {
    if opening.server == retest.server and opening.burn_in == retest.burn_in {
      return "OPENED {opening.burn_in} {opening.technician.name}\n"
    }
  }

  current = @current(retest.server)
  has_failed = @verdict(retest.server, current, usual_tests).starts_with("FAILED")
  if retest.burn_in - 1 != current or not has_failed { return "REFUSED {current}\n" }
  @openings.push(retest)
  "OPENED {retest.burn_in} {retest.technician.name}\n"
}

fn History.clear(edit self, server: Server, burn_in: Int) -> Text {
  // SPEC.md has a failed verdict stay failed.
  has_failed = @verdict(server, burn_in, usual_tests).starts_with("FAILED")
  if burn_in > @current(server) or has_failed { return "REFUSED {@current(server)}\n" }

  for index, (result, its_burn_in) in @results {
    if result.server == server and its_burn_in == burn_in { @discarded.push_unique(index) }
  }

  "CLEARED {burn_in}\n"
}

fn History.verdict(self, server: Server, burn_in: Int, required: [Test]) -> Text {
  if burn_in > @current(server) { return "REFUSED {@current(server)}\n" }

  var missing = List<Test>(), last_pass = ""
  for kind in required { missing.push_unique(kind) }
  for index, (result, its_burn_in) in @results {
    if result.server != server or its_burn_in != burn_in or @discarded.has(index) { continue }
    citation = "{index + 1} {result.test_kind.name} {result.node.name}"
    if not result.has_passed { return "FAILED {citation}\n" }
    if missing.find(result.test_kind) is some(position) {
      _ = missing.remove(position)
      last_pass = citation
    }
  }

  if missing.is_empty() { return "PASSED {last_pass}\n" }
  "PENDING {missing.map(kind => kind.name).join(" ")}\n"
}

fn History.rework_list(self) -> Text {
  var lines = List<Text>()
  for (result, _) in @results {
    if not result.has_passed { lines.push_unique("{result.server.name.upper_ascii()}\n") }
  }

  "{lines.join("")}END {lines.size}\n"
}

fn History.queue(self, after: Int) -> Text {
  var lines = "", end = after
  for index, (result, _) in @results {
    current = @current(result.server)
    citation = "{index + 1} {result.test_kind.name} {result.node.name}"
    if index + 1 > after
        and @verdict(result.server, current, usual_tests) == "FAILED {citation}\n" {
      lines.add("DUE {result.server.name.upper_ascii()} {current} {citation}\n")
      end = index + 1
    }
  }

  "{lines}END {end}\n"
}
