// Keeps the Book on disk as a log of results. One task runs all requests, one at a time, and none
// is answered until everything that it saw has been saved.
import error
import server/state_machine
import ./results { Report, Serial }
import ./verdicts { Book, Page, Plan, Verdict }

// The engine wants a type for refusals, but the Book accepts every result.
pub data Refusal {}

pub type Query = verdict(Serial) | rework(skip: Size)
pub type Finding = verdict(Verdict) | rework(Page)

pub type Request = state_machine.Call<Report, Query>
pub type Reply = state_machine.Reply<Int, Refusal, Finding>

pub shared port Engine = state_machine.Machine<Book, Report, Query, Int, Refusal, Finding>

fn look_up(book: Book, plan: Plan, query: Query) -> Finding {
  match query {
    :verdict(serial) => :verdict(book.verdict(serial, plan))
    :rework(skip) => :rework(book.rework_page(skip))
  }
}

// Loads what's saved in `folder`, and runs the engine until `serve` returns.
pub fn run(folder: Path, plan: Plan, serve: concurrent fn() fails error.Error) {
  state_machine.run(
    Engine,
    folder,
    Book.new,
    execute: (book, report) => book.record(report),
    look_up: (book, query) => look_up(book, plan, query),
    serve: serve,
  )
}

// Runs the requests in order, with one wait for the disk, and returns a reply for each.
pub fn call_all(take requests: List<Request>) -> List<Reply> {
  state_machine.call_all(Engine, requests)
}
