// Decides which jobs get slots. A job keeps the slots that it has unless there's a reason to move.
import ./board { Board, Job, Terms }
import ./fitting { fit }
import ./improving { improve }
import ./slot { Slot, running_at }
import ./span { Spans }

part proofs/planner

// A job, and the slots that the last plan gave it, which are none if it was waiting.
pub data Request { job: Job, held: List<Slot> = [] }

// Returns a board with the jobs that fit. Within a rank, those that had slots come first, and then
// the lower ids.
pub fn plan(terms: Terms, requests: [Request]) -> Board {
  claim identical(result.terms, terms)

  // While the slots of a job's rank and above still fit, it loses its place only if a job of a
  // higher rank, which was waiting, is accepted.
  claim every request in requests {
    if request.job.is_carried_in_allowed_hours(request.held, terms)
        and still_fit(terms, requests.filter(other => other.job.rank >= request.job.rank)) {
      result.has(request.job) or is_outranked(request.job, requests, result)
    }
  }

  ranked =
    requests.sorted_by(request => (-request.job.rank, request.held.is_empty(), request.job.id))
  var board = with_held_slots(terms, ranked)
  prove every rank: Int {
    if still_fit(terms, requests.filter(other => other.job.rank >= rank)) {
      every request in ranked {
        if request.job.rank >= rank
            and request.job.is_carried_in_allowed_hours(request.held, terms) {
          board.has(request.job)
        }
      }
    }
  } by {
    prove every i, request in ranked {
      if request.job.rank >= rank { still_fit(terms, ranked[..i + 1]) }
    } by {
      first_ones_fit(terms, requests, ranked, i, rank)
    }
  }

  settle(edit board, ranked)
  board
}

// The terms have room for all of the slots that these requests hold.
pub spec fn still_fit(terms: Terms, requests: [Request]) -> Bool {
  (every time: Int { held_at(requests, time) <= Int(terms.open.has(time)) })
    and requests.all(request => request.held.all(slot => slot.speed <= terms.speed))
    and every allowance in terms.allowances {
      held_cost(requests, allowance.metered) <= allowance.bytes
    }
}

spec fn held_at(requests: [Request], time: Int) -> Int {
  requests.sum(request => running_at(request.held, time))
}

spec fn held_cost(requests: [Request], metered: Spans) -> Int {
  requests.sum(request => request.held.sum(slot => slot.cost(metered)))
}

// The board has a job of a higher rank that didn't hold the slots that it needs.
pub spec fn is_outranked(job: Job, requests: [Request], board: Board) -> Bool {
  any other in requests {
    other.job.rank > job.rank
      and not other.job.is_carried_in_allowed_hours(other.held, board.terms)
      and board.has(other.job)
  }
}

// Returns a board on which each request in turn keeps its slots, if there's still room for them.
fn with_held_slots(terms: Terms, ranked: [Request]) -> Board {
  claim identical(result.terms, terms)
  claim every i, request in ranked {
    if request.job.is_carried_in_allowed_hours(request.held, terms)
        and still_fit(terms, ranked[..i + 1]) {
      result.has(request.job)
    }
  }

  var board = Board(terms)
  for done, request in ranked {
    invariant identical(board.terms, terms)
    invariant every time: Int { board.slots_at(time) <= held_at(ranked[..done], time) }
    invariant every metered: Spans { board.cost(metered) <= held_cost(ranked[..done], metered) }
    invariant every i in 0..done {
      if ranked[i].job.is_carried_in_allowed_hours(ranked[i].held, terms)
          and still_fit(terms, ranked[..i + 1]) {
        board.has(ranked[i].job)
      }
    }

    _ = board.grant(request.job, request.held)
  }

  board
}

// Moving jobs can make room for others, and admitting them can leave some worth moving, so this
// does both until nobody else gets in. It ends, since a job only ever displaces those of a lower
// rank.
fn settle(edit board: Board, ranked: [Request]) {
  claim identical(board.terms, old board.terms)
  claim only_yields_to_rank(old board, board, ranked)

  loop {
    improve(edit board)
    if not admit_all(edit board, ranked) { return }
  }
}

// Admits the requests that have no slots yet, from the highest rank down, and returns whether any
// got in.
fn admit_all(edit board: Board, ranked: [Request]) -> Bool {
  claim identical(board.terms, old board.terms)
  claim only_yields_to_rank(old board, board, ranked)

  var any_got_in = false
  for request in ranked {
    if board.has(request.job) { continue }
    admit(edit board, request.job)
    if board.has(request.job) { any_got_in = true }
  }

  any_got_in
}

// If any jobs have lost their places, then a request that outranks them all has gained one.
spec fn only_yields_to_rank(before: Board, after: Board, requests: [Request]) -> Bool {
  (every job: Job {
    if before.has(job) { after.has(job) }
  })
    or any top in requests {
      not before.has(top.job) and after.has(top.job) and every job: Job {
        if before.has(job) and job.rank >= top.job.rank { after.has(job) }
      }
    }
}

// Gives the job slots if it can, at the cost of jobs of a lower rank if it has to.
fn admit(edit board: Board, job: Job) {
  claim identical(board.terms, old board.terms)

  // Nobody loses their place to a job of the same or a lower rank.
  claim every grant in old board.grants {
    if grant.job.rank >= job.rank { board.has(grant.job) }
  }

  // Nor does anybody lose it to a job that's left waiting.
  claim board.has(job) or identical(board, old board)

  if fit(edit board, job) or board.grants.all(grant => grant.job.rank >= job.rank) { return }
  var cleared = board.keeping(other => other.rank >= job.rank)
  if not fit(edit cleared, job) { return }

  // The others come back for as long as there's room, to their own slots if those are still idle.
  outranked = board.grants.filter(grant => grant.job.rank < job.rank)
  for grant in outranked.sorted_by(grant => (-grant.job.rank, grant.job.id)) {
    _ = cleared.grant(grant.job, grant.slots) or fit(edit cleared, grant.job)
  }

  board = cleared
}
