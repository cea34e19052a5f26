// Decides which jobs get slots. A job keeps the slots that it has unless there's a reason to move.
import ./board { Board, Grant, Job, Terms }
import ./placing { place, place_latest, place_soonest }
import ./slot { Slot, running_at }
import ./span { Span, Spans }

part proofs/planner

// A job, and the slots that the last plan gave it, which are none if it was waiting.
pub data Request { job: Job, held: List<Slot> = [] }

// Returns a board with the jobs that fit. Within a rank, those that had slots come first, and then
// the lower ids.
pub fn plan(terms: Terms, requests: [Request]) -> Board {
  claim identical(result.terms, terms)

  // While the slots of a job's rank and above still fit, it loses its place only if a job of a
  // higher rank, which was waiting, is accepted.
  claim every request in requests {
    if request.job.is_served_by(request.held, terms)
        and still_fit(terms, requests.filter(other => other.job.rank >= request.job.rank)) {
      result.has(request.job) or is_outranked(request.job, requests, result)
    }
  }

  ranked =
    requests.sorted_by(request => (-request.job.rank, request.held.is_empty(), request.job.id))
  var board = with_held_slots(terms, ranked)
  prove every rank: Int {
    if still_fit(terms, requests.filter(other => other.job.rank >= rank)) {
      every request in ranked {
        if request.job.rank >= rank and request.job.is_served_by(request.held, terms) {
          board.has(request.job)
        }
      }
    }
  } by {
    prove every i, request in ranked {
      if request.job.rank >= rank { still_fit(terms, ranked[..i + 1]) }
    } by {
      first_ones_fit(terms, requests, ranked, i, rank)
    }
  }

  settle(edit board, ranked)
  board
}

// The terms have room for all of the slots that these requests hold.
pub spec fn still_fit(terms: Terms, requests: [Request]) -> Bool {
  (every time: Int { held_at(requests, time) <= Int(terms.open.has(time)) })
    and requests.all(request => request.held.all(slot => slot.speed <= terms.speed))
    and every allowance in terms.allowances {
      held_cost(requests, allowance.metered) <= allowance.bytes
    }
}

spec fn held_at(requests: [Request], time: Int) -> Int {
  requests.sum(request => running_at(request.held, time))
}

spec fn held_cost(requests: [Request], metered: Spans) -> Int {
  requests.sum(request => request.held.sum(slot => slot.cost(metered)))
}

// The board has a job of a higher rank that didn't hold the slots that it needs.
pub spec fn is_outranked(job: Job, requests: [Request], board: Board) -> Bool {
  any other in requests {
    other.job.rank > job.rank
      and not other.job.is_served_by(other.held, board.terms)
      and board.has(other.job)
  }
}

// Returns a board on which each request in turn keeps its slots, if there's still room for them.
fn with_held_slots(terms: Terms, ranked: [Request]) -> Board {
  claim identical(result.terms, terms)
  claim every i, request in ranked {
    if request.job.is_served_by(request.held, terms) and still_fit(terms, ranked[..i + 1]) {
      result.has(request.job)
    }
  }

  var board = Board(terms)
  for done, request in ranked {
    invariant identical(board.terms, terms)
    invariant every time: Int { board.slots_at(time) <= held_at(ranked[..done], time) }
    invariant every metered: Spans { board.cost(metered) <= held_cost(ranked[..done], metered) }
    invariant every i in 0..done {
      if ranked[i].job.is_served_by(ranked[i].held, terms) and still_fit(terms, ranked[..i + 1]) {
        board.has(ranked[i].job)
      }
    }

    _ = board.grant(request.job, request.held)
  }

  board
}

// Moving jobs can make room for others, and admitting them can leave some worth moving, so this
// does both until nobody else gets in. It ends, since a job only ever displaces those of a lower
// rank.
fn settle(edit board: Board, ranked: [Request]) {
  claim identical(board.terms, old board.terms)
  claim only_yields_to_rank(old board, board, ranked)

  loop {
    improve(edit board)
    if not admit_all(edit board, ranked) { return }
  }
}

// Admits the requests that have no slots yet, from the highest rank down, and returns whether any
// got in.
fn admit_all(edit board: Board, ranked: [Request]) -> Bool {
  claim identical(board.terms, old board.terms)
  claim only_yields_to_rank(old board, board, ranked)

  var any_got_in = false
  for request in ranked {
    if board.has(request.job) { continue }
    admit(edit board, request.job)
    if board.has(request.job) { any_got_in = true }
  }

  any_got_in
}

// If any jobs have lost their places, then a request that outranks them all has gained one.
spec fn only_yields_to_rank(before: Board, after: Board, requests: [Request]) -> Bool {
  (every job: Job {
    if before.has(job) { after.has(job) }
  })
    or any top in requests {
      not before.has(top.job) and after.has(top.job) and every job: Job {
        if before.has(job) and job.rank >= top.job.rank { after.has(job) }
      }
    }
}

// Gives the job slots if it can, at the cost of jobs of a lower rank if it has to.
fn admit(edit board: Board, job: Job) {
  claim identical(board.terms, old board.terms)

  // Nobody loses their place to a job of the same or a lower rank.
  claim every grant in old board.grants {
    if grant.job.rank >= job.rank { board.has(grant.job) }
  }

  // Nor does anybody lose it to a job that's left waiting.
  claim board.has(job) or identical(board, old board)

  if fit(edit board, job) or board.grants.all(grant => grant.job.rank >= job.rank) { return }
  var cleared = board.keeping(other => other.rank >= job.rank)
  if not fit(edit cleared, job) { return }

  // The others come back for as long as there's room, to their own slots if those are still idle.
  outranked = board.grants.filter(grant => grant.job.rank < job.rank)
  for grant in outranked.sorted_by(grant => (-grant.job.rank, grant.job.id)) {
    _ = cleared.grant(grant.job, grant.slots) or fit(edit cleared, grant.job)
  }

  board = cleared
}

// Gives the job slots if that leaves every other job with some too, though it may move them. It
// doesn't move them into metered hours for a job that can wait.
fn fit(edit board: Board, job: Job) -> Bool {
  claim identical(board.terms, old board.terms)
  claim every grant in old board.grants { board.has(grant.job) }
  claim if result { board.has(job) } else { identical(board, old board) }

  if place(edit board, job) { return true }
  can_wait = board.terms.can_wait(job)
  if can_wait and board.idle_free_seconds() < board.terms.seconds_for(job) { return false }
  jobs = board.jobs() + [job]
  if is_overbooked(board.terms, jobs) or lacks_time(board.terms, jobs) { return false }
  for layout in layouts_for(jobs) {
    fresh = laid_out(board, jobs, layout) else continue
    if can_wait and fresh.spent() > board.spent() { continue }
    board = fresh
    return true
  }

  false
}

// Returns whether more bytes are due by some deadline than any plan could send. Most jobs that wait
// do so for this reason, which is far quicker to find than by trying each layout. It
// goes by the line's speed, so slower jobs may pass it and still not fit.
fn is_overbooked(terms: Terms, jobs: [Job]) -> Bool {
  var due = 0
  for job in jobs.sorted_by(job => job.deadline) {
    due += job.bytes
    span = Span { start: terms.open.start, end: max(job.deadline, terms.open.start) }
    metered =
      terms.allowances.sum(month => min(month.bytes, terms.speed * month.metered.overlap(span)))
    if due > terms.speed * terms.free.overlap(span) + metered { return true }
  }

  false
}

// If there's time for the jobs at all, there's time for them back to back, the most urgent first.
fn lacks_time(terms: Terms, jobs: [Job]) -> Bool {
  var end: Int = terms.open.start
  for job in jobs.sorted_by(job => job.deadline) {
    end += terms.seconds_for(job)
    if end > min(job.deadline, terms.open.end) { return true }
  }

  false
}

// The ways to place jobs afresh. If some jobs can't pause, or their speeds differ, all of them may
// miss a plan that fits.
type Layout =
  | by_deadline     // each job in turn takes the cheapest time that's left
  | unbroken_stay   // the same, but those that can't pause keep their slots
  | unbroken_first  // the same, but those that can't pause choose first
  | back_to_back    // each job in turn takes the soonest time, whatever it costs

fn layouts_for(jobs: [Job]) -> List<Layout> {
  if jobs.all(job => job.can_pause) { return [:by_deadline] }  // At one speed, it's the best.
  if jobs.any(job => job.can_pause) { Layout.all } else { [:by_deadline, :back_to_back] }
}

// Returns a board with just these jobs, placed the most urgent first, or none if one doesn't fit.
// If the free hours can't hold them all, then those that can wait go before the layout, and take
// the last free hours, which are the least use to the others.
fn laid_out(board: Board, jobs: [Job], layout: Layout) -> Board? {
  claim if result is some(fresh) {
    identical(fresh.terms, board.terms) and every job in jobs { fresh.has(job) }
  }

  var fresh = board.keeping(job => layout is :unbroken_stay and not job.can_pause)
  is_crowded =
    jobs.sum(job => board.terms.seconds_for(job)) > board.terms.free.overlap(board.terms.open)
  ordered = jobs.sorted_by(job => {
    goes_first = is_crowded and board.terms.can_wait(job)
    fills_in = job.can_pause and (goes_first or layout is :unbroken_stay | :unbroken_first)
    (not goes_first, fills_in, job.deadline, job.can_pause, -job.rank, job.id)
  })

  for done, job in ordered {
    invariant identical(fresh.terms, board.terms) and every i in 0..done { fresh.has(ordered[i]) }

    if fresh.has(job) { continue }
    is_placed = if is_crowded and board.terms.can_wait(job) {
      place_latest(edit fresh, job)
    } else if layout is :back_to_back {
      place_soonest(edit fresh, job)
    } else {
      place(edit fresh, job)
    }

    if not is_placed { return none }
  }

  fresh
}

// Moves jobs for as long as that makes the plan better, as it may once room has been freed.
fn improve(edit board: Board) {
  claim identical(board.terms, old board.terms)
  claim every job: Job {
    if (old board).has(job) { board.has(job) }
  }

  while board.grants.any(grant => could_improve(board.terms, grant)) {
    before = drawback(board)
    movable =
      board.grants.filter(grant => could_improve(board.terms, grant)).map(grant => grant.job)
    for job in movable.sorted_by(job => (-job.rank, job.id)) {
      var moved = board.keeping(other => other != job)
      if place(edit moved, job) and is_better(moved, board) { board = moved }
    }

    if drawback(board) != before { continue }
    for layout in layouts_for(board.jobs()) {
      fresh = laid_out(board, board.jobs(), layout) else continue
      if is_better(fresh, board) { board = fresh }
    }

    if drawback(board) == before { return }
  }
}

fn could_improve(terms: Terms, grant: Grant) -> Bool {
  is_slow(terms, grant)
    or grant.slots.any(slot => not terms.free.covers(slot.span) or slot.span.end > terms.month_end)
}

fn is_slow(terms: Terms, grant: Grant) -> Bool {
  grant.slots.any(slot => slot.speed < terms.speed_for(grant.job))
}

// A slot's last second is charged in full, so speeding one up is worth a second's metered bytes. No
// move slows a job down again, so this can't go round in circles.
fn is_better(after: Board, before: Board) -> Bool {
  if drawback(after) < drawback(before) { return true }
  added = after.spent() - before.spent()
  before.grants.any(was => {
    added <= before.terms.speed_for(was.job)
      and is_slow(before.terms, was)
      and after.grants.any(grant => grant.job == was.job and not is_slow(after.terms, grant))
  })
}

// A plan is better if it has fewer metered bytes, or else leaves less for next month, or else has
// less in slots that were planned when the line was slower.
fn drawback(board: Board) -> (Int, Int, Int) {
  late = bytes_where(board, (_, slot) => slot.span.end > board.terms.month_end)
  slow = bytes_where(board, (job, slot) => slot.speed < board.terms.speed_for(job))
  (board.spent(), late, slow)
}

fn bytes_where(board: Board, is_counted: fn(Job, Slot) -> Bool) -> Int {
  board.grants.sum(grant => {
    grant.slots.sum(slot => if is_counted(grant.job, slot) { slot.bytes } else { 0 })
  })
}

// Why a job has no slots: the line hasn't the time for it and the jobs that it can't displace, or
// it has, and a larger cap would get the job in, or the job can wait and the free hours are full.
pub type Obstacle = not_enough_time | not_enough_data | free_hours_later

pub fn obstacle(board: Board, job: Job) -> Obstacle {
  if board.terms.can_wait(job) { return :free_hours_later }
  jobs = board.jobs().filter(other => other.rank >= job.rank) + [job]
  if lacks_time(board.terms, jobs) { return :not_enough_time }

  // No cap would let those that can wait give up their free hours.
  if jobs.any(other => board.terms.can_wait(other)) and not fits_without_cap(board, job) {
    return :not_enough_time
  }

  :not_enough_data
}

fn fits_without_cap(board: Board, job: Job) -> Bool {
  var uncapped = Board(board.terms.without_cap())
  for grant in board.grants {
    if grant.job.rank >= job.rank { _ = uncapped.grant(grant.job, grant.slots) }
  }

  fit(edit uncapped, job)
}
