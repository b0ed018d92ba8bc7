// Keeps the Book on disk as a log of results, retests and clearings. One task runs all requests,
// one at a time, and none is answered until everything that it saw has been saved.
part engine_proofs

import bytes { Bytes }
import error
import server/state_machine
import ./results { BurnIn, BurnInNumber, Name, Report, Retest, Serial, UnnumberedFailure }
import ./verdicts { Book, History, Plan, QueuePage, ReworkPage, Verdict }

// `state_machine` wants a type for `execute` to fail with, but `execute` is proved never to fail.
pub data Impossible {}

pub type Query = verdict(BurnIn) | status(Serial) | rework(skip: Size) | queue(after: Size)

pub type Request =
  | report(Report)
  // This isn't a kind of Report, since in earlier builds' logs one with no number means burn-in 1.
  | unnumbered_failure(UnnumberedFailure)
  | retest(Retest)
  | clear(BurnIn)
  | query(Query)

// Whether the reply could be `:unopened`. Burn-in 1 is always open.
pub fn Request.can_get_unopened(self) -> Bool {
  claim every history: History {
    every plan: Plan {
      if is_right_reply(:unopened, self, history, plan) { result }
    }
  }

  self is :report(report) and report.burn_in_number > 1
}

pub type Reply =
  | saved(number: Int)
  // The result's burn-in isn't open. The rest of its Batch isn't run, and gets no replies.
  | unopened
  | opened(number: BurnInNumber, technician: Name)
  | cleared(number: BurnInNumber)
  | refused(current: BurnInNumber)
  | verdict(Verdict)
  | status(current: BurnInNumber, verdict: Verdict)
  | rework(ReworkPage)
  | queue(QueuePage)

// Requests that one client sent together. They're one command, so that all are saved or none is.
// When the disk falters, the engine may drop a command and save the next. If each result were a
// command, a pass could then be saved without the failure that was sent before it.
pub data Batch { requests: List<Request> }

pub Batch is Bytes {
  version = 2
  is_saved = true

  // Earlier builds logged each result by itself.
  fn upgrade(take report: Report) -> Batch { Batch { requests: [:report(report)] } }
}

// What became of a Batch. If it's `down`, it may still have been saved.
pub type BatchOutcome = replies(List<Reply>) | down(error.Error)

pub shared port Engine =
  state_machine.Machine<Book, Batch, List<Query>, List<Reply>, Impossible, List<Reply>>

// Another build won't start without the last snapshot, and a large Book takes minutes to write.
// The log already has every result, so it's safe to kill a collector that takes too long.
const config: state_machine.Config<Batch> = state_machine.Config<Batch> {
  last_snapshot_timeout: 30m,
}

fn answer(book: Book, plan: Plan, query: Query) -> Reply {
  claim every history: History {
    if book.summarizes(history) { is_right_answer(result, query, history, plan) }
  }

  match query {
    :verdict(burn_in) if book.is_open(burn_in) => :verdict(book.verdict(burn_in, plan))
    :verdict(burn_in) => :refused(book.current_number(burn_in.serial))
    :status(serial) => {
      current = book.current_burn_in(serial)
      :status(current.number, book.verdict(current, plan))
    }
    :rework(skip) => :rework(book.rework_page(skip))
    :queue(after) => :queue(book.queue_page(after))
  }
}

fn run_unnumbered_failure(edit book: Book, failure: UnnumberedFailure) -> Reply {
  :saved(book.record(Report {
    serial: failure.serial,
    test_name: failure.test_name,
    outcome: :failed,
    node: failure.node,
    burn_in_number: book.current_number(failure.serial),
  }))
}

// The reply goes by who has opened the burn-in, so a request that's sent again gets the same one.
fn run_retest(edit book: Book, retest: Retest) -> Reply {
  book.retest(retest)
  match book.opener(retest.burn_in) {
    some(technician) => :opened(retest.burn_in.number, technician)
    none => :refused(book.current_number(retest.burn_in.serial))
  }
}

fn run_clear(edit book: Book, burn_in: BurnIn) -> Reply {
  if book.clear(burn_in) { return :cleared(burn_in.number) }
  :refused(book.current_number(burn_in.serial))
}

fn execute(edit book: Book, plan: Plan, batch: Batch) -> List<Reply> {
  claim follows_history(old book, book, batch.requests, result, plan)

  var replies = List<Reply>()
  for index, request in batch.requests {
    // Each request sees the results, openings and clearings that came before it in the batch.
    invariant follows_history(old book, book, batch.requests[..index], replies, plan)
    invariant not replies.has(:unopened)

    replies.push(match request {
      :report(report) if book.is_open(report.burn_in()) => :saved(book.record(report))
      :report(_) => :unopened
      :unnumbered_failure(failure) => run_unnumbered_failure(edit book, failure)
      :retest(retest) => run_retest(edit book, retest)
      :clear(burn_in) => run_clear(edit book, burn_in)
      :query(query) => answer(book, plan, query)
    })

    if replies.last() is some(:unopened) { break }
  }

  replies
}

// Loads what's saved in `folder`, and runs the engine until `serve` returns.
pub fn run(folder: Path, plan: Plan, serve: concurrent fn() fails error.Error) {
  state_machine.run(
    Engine,
    folder,
    // These three are all that the engine does with the Book. The first starts it with no history,
    // and the others follow any history, so the claims cover every reply of every run.
    () => {
      claim result.summarizes(verdicts.no_history())

      Book.new()
    },
    config: config,
    execute: (book, batch) => {
      claim succeeds and follows_history(old book, book, batch.requests, result, plan)

      execute(edit book, plan, batch)
    },
    look_up: (book, queries) => {
      claim answers_from_history(book, queries, result, plan)

      queries.map(query => answer(book, plan, query))
    },
    serve: serve,
  )
}

// A Batch of only questions isn't logged, so it's answered even when the disk is full.
fn as_call(take batch: Batch) -> state_machine.Call<Batch, List<Query>> {
  claim match result {
    :execute(command) =>
      command == batch and batch.requests.any(request => request is not :query(_))
    :look_up(queries) => queries.map(query => Request.query(query)) == batch.requests
  }

  var queries = List<Query>()
  for request in batch.requests {
    :query(query) = request else return :execute(batch)
    queries.push(query)
  }

  :look_up(queries)
}

// Runs the batches in order, with one wait for the disk, and returns the outcome of each.
pub fn call_all(take batches: List<Batch>) -> List<BatchOutcome> {
  var calls = List<state_machine.Call<Batch, List<Query>>>(), outcomes = List<BatchOutcome>()
  for batch in take batches { calls.push(as_call(batch)) }
  for reply in take state_machine.call_all(Engine, calls) {
    outcomes.push(match take reply {
      :answered(replies) | :looked_up(replies) => :replies(replies)
      :refused(_) => panic("`execute` never fails")
      :failed(failure) => :down(failure)
    })
  }

  outcomes
}
