// Says what the engine's replies have to be, in terms of the history before each one.
part of engine

// The history once these requests have run.
pub spec fn extended(history: History, requests: [Request]) -> History {
  last = requests.last() else return history
  earlier = extended(history, requests[..requests.size - 1])
  match last {
    :report(report) => earlier.after_report(report)
    :unnumbered_failure(failure) => earlier.after_unnumbered_failure(failure)
    :retest(retest) => earlier.after_retest(retest)
    :clear(burn_in) => earlier.after_clear(burn_in)
    :query(_) => earlier
  }
}

spec fn is_refusal(reply: Reply, burn_in: BurnIn, history: History) -> Bool {
  reply is :refused(current) and current == history.current_number(burn_in.serial)
}

spec fn is_right_answer(reply: Reply, query: Query, history: History, plan: Plan) -> Bool {
  match query {
    :verdict(burn_in) if history.is_open(burn_in) =>
      reply is :verdict(verdict) and verdicts.is_right_verdict(verdict, history, burn_in, plan)
    :verdict(burn_in) => is_refusal(reply, burn_in, history)
    :status(serial) => reply is :status(number, verdict)
      and number == history.current_number(serial)
      and verdicts.is_right_verdict(verdict, history, BurnIn { serial, number }, plan)
    :rework(skip) =>
      reply is :rework(page) and verdicts.is_right_rework_page(page, history.results, skip)
    :queue(after) => reply is :queue(page) and verdicts.is_right_queue_page(page, history, after)
  }
}

spec fn is_right_reply(reply: Reply, request: Request, history: History, plan: Plan) -> Bool {
  match request {
    :report(report) if history.is_open(report.burn_in()) =>
      reply is :saved(number) and number == history.results.size + 1
    :report(_) => reply is :unopened
    :unnumbered_failure(_) => reply is :saved(number) and number == history.results.size + 1
    // The reply names whoever opened the burn-in, by this request or an earlier one.
    :retest(retest) => match history.after_retest(retest).opener(retest.burn_in) {
      some(technician) => reply == :opened(retest.burn_in.number, technician)
      none => is_refusal(reply, retest.burn_in, history)
    }
    :clear(burn_in) if history.can_clear(burn_in) => reply == :cleared(burn_in.number)
    :clear(burn_in) => is_refusal(reply, burn_in, history)
    :query(query) => is_right_answer(reply, query, history, plan)
  }
}

// Whether every request has a reply, up to the first result for a burn-in that isn't open.
spec fn stops_only_at_unopened(requests: [Request], replies: [Reply]) -> Bool {
  replies.size <= requests.size
    and (replies.size == requests.size or replies.last() is some(:unopened))
    and every index in 0..replies.size - 1 { replies[index] is not :unopened }
}

// Whatever history the Book had, the requests that were answered have extended it, and each got
// the right reply for the history before it.
spec fn follows_history(
  before: Book,
  after: Book,
  requests: [Request],
  replies: [Reply],
  plan: Plan,
) -> Bool {
  stops_only_at_unopened(requests, replies) and every history: History {
    if before.summarizes(history) {
      after.summarizes(extended(history, requests[..replies.size]))
        and every index, reply in replies {
          is_right_reply(reply, requests[index], extended(history, requests[..index]), plan)
        }
    }
  }
}

spec fn answers_from_history(book: Book, queries: [Query], replies: [Reply], plan: Plan) -> Bool {
  replies.size == queries.size and every history: History {
    if book.summarizes(history) {
      every index, query in queries { is_right_answer(replies[index], query, history, plan) }
    }
  }
}

// ## What's saved reads back as it was

pub proof fn batch_reads_back(batch: Batch) {
  claim bytes.try_decode<Batch>(bytes.encode(batch)) == batch
}
