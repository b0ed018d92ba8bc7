// Says what the engine's replies have to be, in terms of the results received before each one.
part of engine

// The history once these requests have run.
spec fn extended(history: [Report], requests: [Request]) -> [Report] {
  last = requests.last() else return history
  earlier = extended(history, requests[..requests.size - 1])
  if last is :report(report) and report.burn_in_number == 1 { earlier + [report] } else { earlier }
}

spec fn is_right_answer(reply: Reply, query: Query, history: [Report], plan: Plan) -> Bool {
  match query {
    :verdict(burn_in) if burn_in.number == 1 =>
      reply is :verdict(verdict) and verdicts.is_right_verdict(verdict, history, burn_in, plan)
    :verdict(_) => reply is :refused(1)
    :rework(skip) => reply is :rework(page) and verdicts.is_right_page(page, history, skip)
  }
}

spec fn is_right_reply(reply: Reply, request: Request, history: [Report], plan: Plan) -> Bool {
  match request {
    :report(report) if report.burn_in_number == 1 =>
      reply is :saved(number) and number == history.size + 1
    :report(_) => reply is :unopened
    :query(query) => is_right_answer(reply, query, history, plan)
  }
}

// Whether every request has a reply, up to the first result for a burn-in that isn't open.
spec fn stops_only_at_unopened(requests: [Request], replies: [Reply]) -> Bool {
  replies.size <= requests.size
    and (replies.size == requests.size or replies.last() is some(:unopened))
    and every index in 0..replies.size - 1 { replies[index] is not :unopened }
}

// Whatever history the Book had, it now has the results that were answered too, and each request
// got the right reply for the results before it.
spec fn follows_history(
  before: Book,
  after: Book,
  requests: [Request],
  replies: [Reply],
  plan: Plan,
) -> Bool {
  stops_only_at_unopened(requests, replies) and every history: History {
    if before.summarizes(history.results) {
      after.summarizes(extended(history.results, requests[..replies.size]))
        and every index, reply in replies {
          is_right_reply(reply, requests[index], extended(history.results, requests[..index]), plan)
        }
    }
  }
}

spec fn answers_from_history(book: Book, queries: [Query], replies: [Reply], plan: Plan) -> Bool {
  replies.size == queries.size and every history: History {
    if book.summarizes(history.results) {
      every index, query in queries {
        is_right_answer(replies[index], query, history.results, plan)
      }
    }
  }
}

// ## What's saved reads back as it was

pub proof fn batch_reads_back(batch: Batch) {
  claim bytes.try_decode<Batch>(bytes.encode(batch)) == batch
}
