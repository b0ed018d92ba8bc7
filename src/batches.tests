// Several clients each send a batch of requests without waiting for replies. Some one-at-a-time
// order has to explain every reply, and it has to keep each batch in order.
import concurrency_check { Call, Timing }
import sim
import tasks
import server/scenarios { DiskFault, set_disk_fault, wait, write_bytes_until }
import ./model { Workload }
import ./scenes { with_server }

with scenarios

// One request of a batch.
data Part { batch: Text, position: Int, request: model.Request }

// Its result is the replies to the whole batch, or none if this request got none.
type Record = Call<Part, List<Text>>

// What the model has run so far. `progress` has the number of requests for each batch, or -1
// for one that an unopened result has ended.
data Run { history: model.History = model.History {}, progress: Map<Text, Int> = Map() }

fn Run.is_inside_other_batch(self, batch: Text, sizes: Map<Text, Int>) -> Bool {
  @progress.any((other, done) => other != batch and 0 < done < sizes[other])
}

// A request only runs after all the earlier ones in its batch. That holds even for one that got no
// reply, or a pass could count while the failure that was sent before it was lost.
fn fits(edit run: Run, call: Record, all_replies: [Text]) -> Bool {
  part = call.request
  if (run.progress.get(part.batch) else 0) != part.position { return false }

  // This keeps the search short: a result that got no reply can't have another one's number.
  takes_number = part.request is :report(result, number)
    and run.history.burn_in_of(result, number) <= run.history.current(result.server)
  if call.result is none
      and takes_number
      and all_replies.has("OK {run.history.results.size + 1}\n") {
    return false
  }

  expected = model.reply(edit run.history, part.request)
  run.progress[part.batch] = if expected == model.unopened { -1 } else { part.position + 1 }
  call.result is some(replies) and replies[part.position] == expected
}

// Splits what a connection received into whole replies. Apart from the queue's entries, only a
// reply's last line has a space.
fn split_replies(received: [u8]) -> List<Text> {
  var replies = List<Text>(), reply = "", line = ""
  for character in received.utf8_lossy().chars {
    line.push_char(character)
    if character != '\n' { continue }
    reply.add(line)
    if line.contains(" ") and not line.starts_with("DUE ") { replies.push(replace(edit reply, "")) }
    line.clear()
  }

  replies
}

// Returns the replies up to the first request that got none, or that got `ERR down`.
fn send_batch(connection: Str, requests: [model.Request]) -> List<Text> {
  lines = requests.map(request => request.line()).join("")
  received = write_bytes_until(connection, lines, 2m, part => {
    split_replies(part.bytes()).size == requests.size
  })

  var replies = split_replies(received.bytes())
  if replies.last() == "ERR down\n" { _ = replies.pop() }
  expect replies.size <= requests.size
  replies
}

// Sends a batch on a new connection, and returns a record for each request that may have mattered.
fn call_batch(name: Str, requests: [model.Request], pace: Timing) -> List<Record> {
  first = Part { batch: name, position: 0, request: requests[0] }
  whole = concurrency_check.call(first, pace, _ => send_batch(name, requests))
  answered_count = whole.result?.size else 0

  // A change that got no reply may still have been saved, but such a question has no effect.
  var parts = List<Part>()
  for index, request in requests {
    if index < answered_count or request is :report(_, _) | :retest(_) | :clear(_, _) {
      parts.push(Part { batch: name, position: parts.size, request })
    }
  }

  var calls = whole.split(parts)
  for edit call in calls[answered_count..] { call.result = none }
  calls
}

// Each of three clients sends two batches of four requests.
fn run_clients(name: Str, workload: Workload) -> List<List<Record>> {
  pace = Timing { gaps: [0s, 5ms, 50ms] }
  tasks.map_index(3, client => {
    var calls = List<Record>()
    for batch in 0..2 {
      requests = List.filled_by(4, _ => workload.random_request(is_result: Sim.below(2) == 0))
      calls.append(call_batch("{name}-{client}-{batch}", requests, pace))
    }

    calls
  })
}

fn begins_answered_batch(call: Record) -> Bool {
  call.request.position == 0
    and call.result is some(replies)
    and (replies.size == 4 or replies.last() == model.unopened)
}

fn are_all_answered(clients: [List<Record>]) -> Bool {
  clients.all(calls => calls.count(begins_answered_batch) == 2)
}

fn expect_some_order_fits(take clients: List<List<Record>>) {
  // The number of this last result shows how many were saved.
  last = model.Result { server: :s2, test_kind: :fan, has_passed: true, node: :a }
  audit = call_batch("auditor", model.audit + [:report(last, none)], Timing { gaps: [1ms] })
  expect audit.count(call => call.result is not none) == model.audit.size + 1

  clients.push(audit)
  calls = concurrency_check.merge(clients)
  all_replies = calls.flat_map(call => call.result else [])
  var sizes = Map<Text, Int>()
  for call in calls { sizes.increment(call.request.batch) }

  // Unanswered batches can interleave in very many ways. So this first tries just the orders that
  // keep each batch whole, as the server usually does.
  has_whole_order = concurrency_check.find_violation(Run {}, calls, (run, call) => {
    not run.is_inside_other_batch(call.request.batch, sizes) and fits(edit run, call, all_replies)
  }) is none

  expect has_whole_order
    or concurrency_check.find_violation(
      Run {},
      calls,
      (run, call) => fits(edit run, call, all_replies),
    ) is none
}

fn expect_all_answered_in_order(workload: Workload) {
  with_server(() => {
    clients = simulate(only: [], () => run_clients("client", workload))
    expect are_all_answered(clients)
    expect_some_order_fits(clients)
  })
}

fn expect_order_through_faults(workload: Workload) {
  with_server(() => expect_some_order_fits(simulate(() => run_clients("client", workload))))
}

// Each workload has tests of its own. With `each`, they'd share one simulation's allowance of
// steps, and would get fewer runs.

test "concurrent batches of results are all answered, as if one request at a time" {
  expect_all_answered_in_order(:first_burn_ins)
}

test "concurrent batches of retests are all answered, as if one request at a time" {
  expect_all_answered_in_order(:retests)
}

test "concurrent batches of clearings are all answered, as if one request at a time" {
  expect_all_answered_in_order(:clears)
}

test "concurrent batches of results fit one order through crashes and disk failures" {
  set_time_limit(120s)
  expect_order_through_faults(:first_burn_ins)
}

test "concurrent batches of retests fit one order through crashes and disk failures" {
  set_time_limit(120s)
  expect_order_through_faults(:retests)
}

test "concurrent batches of clearings fit one order through crashes and disk failures" {
  set_time_limit(120s)
  expect_order_through_faults(:clears)
}

type Milliseconds = Int where 0 <= it <= 200

// How the disk fails, and for how long.
table Outage   | fault: DiskFault | length: Duration {
  briefly_full | :full            | 20ms
  full         | :full            | 3s
  long_full    | :full            | 1m
  brief_errors | :error           | 20ms
  errors       | :error           | 3s
  long_errors  | :error           | 1m
  late_errors  | :error_after(1)  | 3s
}

test "concurrent batches fit one order when the disk fails and recovers" (delay: Milliseconds) {
  set_time_limit(120s)
  (workload, outage) = (each(Workload.all), each(Outage.all))
  with_server(() => {
    (during, _) = tasks.all(
      () => run_clients("during", workload),
      () => {
        wait(1ms * delay)
        set_disk_fault(outage.fault)
        wait(outage.length)
        set_disk_fault(:ok)
      },
    )

    wait(10s)
    after = run_clients("after", workload)
    expect are_all_answered(after)
    expect_some_order_fits(during + after)
  })
}
