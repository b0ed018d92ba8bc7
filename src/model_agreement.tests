// Takes generated steps on both the real server and the model. After each, they have to give the
// same answers.
import sim
import server/scenarios
import ./model { History, Request, Result, Retest, Workload }
import ./scenes { Stop, restart, send, with_server }

with scenarios

type Action =
  | report
  | unnumbered_report
  // This gives a burn-in some passes to clear, and no failure.
  | pass_tests
  | retest
  | fail_and_retest
  | clear
  | restart

fn random_action(workload: Workload) -> Action {
  match workload {
    :first_burn_ins => sim.one_of([Action.unnumbered_report, :restart])
    :retests => sim.one_of([Action.report, :unnumbered_report, :retest, :fail_and_retest, :restart])
    :clears => sim.one_of([Action.pass_tests, :clear, random_action(:retests)])
  }
}

type Tests = List<model.Test> where 1 <= it.size <= 3

// A burn-in is drawn by its distance from the current one, so that a short run gets to later ones.
type Offset = Int where -1 <= it <= 1

// The values for one action, which uses those that it needs.
data Step { result: Result, offset: Offset, technician: model.Technician, tests: Tests, stop: Stop }

type Steps = List<Step> where it.size <= 16

fn requests_for(action: Action, step: Step, history: History) -> List<Request> {
  (result, server, technician) = (step.result, step.result.server, step.technician)
  current = history.current(server)
  nearby = max(current + step.offset, 1)
  match action {
    :report => [:report(result, nearby)]
    :unnumbered_report => [:report(result, none)]
    :pass_tests => step.tests.map(test_kind => {
      Request.report(Result { ..result, test_kind, has_passed: true }, current)
    })
    :retest => [:retest(Retest { server, burn_in: current + 1 + step.offset, technician })]
    :fail_and_retest => [
      :report(Result { ..result, has_passed: false }, current),
      :retest(Retest { server, burn_in: current + 1, technician }),
    ]
    :clear => [:clear(server, nearby)]
    :restart => []
  }
}

fn questions_for(workload: Workload, history: History) -> List<Request> {
  // Half of this workload's steps are restarts, so it asks less to leave time for as many runs.
  if workload is :first_burn_ins { return [:verdict(:s1, 1), :verdict(:s2, 1), :rework] }

  var questions: List<Request> = [:rework, :queue(0), :queue(history.results.size / 2)]
  for server in model.Server.all {
    questions.push(:status(server))
    for burn_in in 1..=history.current(server) + 1 { questions.push(:verdict(server, burn_in)) }
  }

  questions
}

// A connection lasts until a restart or an error, since new ones would cost the tests many runs.
data Run { history: History = History {}, required: Tests = model.usual_tests, connection: Int = 0 }

// Sends the requests together, and expects the model's replies.
fn Run.expect_replies(edit self, requests: [Request]) {
  var expected = ""
  for request in requests { expected.add(model.reply(edit @history, request, @required)) }
  expect send("client-{@connection}", requests.map(request => request.line()).join("")) == expected
  if expected == model.unopened { @connection += 1 }
}

fn Run.restart_with(edit self, stop: Stop, required: Tests) {
  restart(stop, required.map(kind => kind.name).join(","))
  @required = required
  @connection += 1
}

fn expect_agreement(workload: Workload, steps: Steps) {
  with_server(() => {
    var run = Run {}
    for step in steps {
      action = random_action(workload)
      if action is :restart { run.restart_with(step.stop, step.tests) }
      for request in requests_for(action, step, run.history) { run.expect_replies([request]) }
      run.expect_replies(questions_for(workload, run.history))
    }
  })
}

// Each workload has its own test. With `each`, they'd share one test's runs.

test "the server agrees with the model, across restarts with any list of tests" (steps: Steps) {
  expect_agreement(:first_burn_ins, steps)
}

test "the server agrees with the model as servers are retested" (steps: Steps) {
  expect_agreement(:retests, steps)
}

test "the server agrees with the model as burn-ins are cleared" (steps: Steps) {
  expect_agreement(:clears, steps)
}
