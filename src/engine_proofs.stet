// Says what the engine's replies have to be, in terms of the results received before each one.
part of engine

// The history once these requests have run.
spec fn extended(history: [Report], requests: [Request]) -> [Report] {
  last = requests.last() else return history
  earlier = extended(history, requests[..requests.size - 1])
  if last is :report(report) { earlier + [report] } else { earlier }
}

spec fn is_right_answer(reply: Reply, query: Query, history: [Report], plan: Plan) -> Bool {
  match query {
    :verdict(serial) =>
      reply is :verdict(verdict) and verdicts.is_right_verdict(verdict, history, serial, plan)
    :rework(skip) => reply is :rework(page) and verdicts.is_right_page(page, history, skip)
  }
}

spec fn is_right_reply(reply: Reply, request: Request, history: [Report], plan: Plan) -> Bool {
  match request {
    :report(_) => reply is :saved(number) and number == history.size + 1
    :query(query) => is_right_answer(reply, query, history, plan)
  }
}

// Whatever history the Book had, it now has the new results too, and each request got the right
// reply for the results before it.
spec fn follows_history(
  before: Book,
  after: Book,
  requests: [Request],
  replies: [Reply],
  plan: Plan,
) -> Bool {
  replies.size == requests.size and every history: History {
    if before.summarizes(history.results) {
      after.summarizes(extended(history.results, requests)) and every index, request in requests {
        is_right_reply(replies[index], request, extended(history.results, requests[..index]), plan)
      }
    }
  }
}

spec fn answers_from_history(book: Book, queries: [Query], replies: [Reply], plan: Plan) -> Bool {
  replies.size == queries.size and every history: History {
    if book.summarizes(history.results) {
      every index, query in queries {
        is_right_answer(replies[index], query, history.results, plan)
      }
    }
  }
}

// ## What's saved reads back as it was

pub proof fn batch_reads_back(batch: Batch) {
  claim bytes.try_decode<Batch>(bytes.encode(batch)) == batch
}
