// Nodes and technicians call the real server at once, and some one-at-a-time order of their
// requests has to explain every reply.
import concurrency_check { Call, Timing }
import tasks
import server/scenarios { write_bytes_until }
import ./model { Request, Workload }
import ./scenes { with_server }

with scenarios

// Applies a call to the model, and returns whether the model gives the same reply.
fn fits(edit history: model.History, call: Call<Request, Text>) -> Bool {
  call.result == model.reply(edit history, call.request)
}

// Returns none if the server couldn't say whether the request took effect.
fn send(connection: Str, request: Request) -> Text? {
  reply = write_bytes_until(connection, request.line(), 1m, part => part.bytes().ends_with("\n"))
  text = reply.bytes().utf8_lossy()
  if text == "" or text == "ERR down\n" { none } else { text }
}

// Three nodes and two technicians each make three requests. A client whose request gets no answer,
// or an error, uses a new connection for the next.
fn run_clients(workload: Workload) -> List<List<Call<Request, Text>>> {
  pace = Timing { gaps: [0s, 1ms, 5ms] }
  tasks.map_index(5, client => {
    var calls = List<Call<Request, Text>>()
    for _ in 0..3 {
      connection = "client-{client}-{calls.count(call => call.result is none or call.result == model.unopened)}"
      request = workload.random_request(is_result: client < 3)
      calls.push(concurrency_check.call_or_unknown(request, pace, each => send(connection, each)))
    }

    calls
  })
}

fn read_back() -> List<Call<Request, Text>> {
  model.audit.map(request => concurrency_check.call(request, Timing { gaps: [1ms] }, each => {
    send("auditor", each) else panic("a healthy server didn't answer")
  }))
}

fn expect_some_order_fits(take clients: List<List<Call<Request, Text>>>) {
  clients.push(read_back())
  calls = concurrency_check.merge(clients)
  expect concurrency_check.find_violation(model.History {}, calls, fits) is none
}

fn expect_all_answered_in_order(workload: Workload) {
  with_server(() => {
    clients = simulate(only: [], () => run_clients(workload))
    expect clients.all(calls => calls.all(call => call.result is not none))
    expect_some_order_fits(clients)
  })
}

fn expect_order_through_faults(workload: Workload) {
  with_server(() => expect_some_order_fits(simulate(() => run_clients(workload))))
}

// Each workload has tests of its own. With `each`, they'd share one simulation's allowance of
// steps, and would get fewer runs.

test "concurrent results are all answered, as if one at a time" {
  expect_all_answered_in_order(:first_burn_ins)
}

test "concurrent retests are all answered, as if one at a time" {
  expect_all_answered_in_order(:retests)
}

test "concurrent clearings are all answered, as if one at a time" {
  expect_all_answered_in_order(:clears)
}

test "concurrent results fit one order through crashes and disk failures" {
  set_time_limit(120s)
  expect_order_through_faults(:first_burn_ins)
}

test "concurrent retests fit one order through crashes and disk failures" {
  set_time_limit(120s)
  expect_order_through_faults(:retests)
}

test "concurrent clearings fit one order through crashes and disk failures" {
  set_time_limit(120s)
  expect_order_through_faults(:clears)
}
