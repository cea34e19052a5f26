// Places all of a plan's jobs afresh, for when moving one isn't enough.
import ./board { Board, Job }
import ./placing { place, place_latest, place_soonest }

// The ways to place jobs afresh. If some jobs can't pause, or their speeds differ, all of them may
// miss a plan that fits.
pub type Layout =
  | by_deadline     // each job in turn takes the cheapest time that's left
  | unbroken_stay   // the same, but those that can't pause keep their slots
  | unbroken_first  // the same, but those that can't pause choose first
  | back_to_back    // each job in turn takes the soonest time, whatever it costs

pub fn layouts_for(jobs: [Job]) -> List<Layout> {
  if jobs.all(job => job.can_pause) { return [:by_deadline] }  // At one speed, it's the best.
  if jobs.any(job => job.can_pause) { Layout.all } else { [:by_deadline, :back_to_back] }
}

// Returns a board with just these jobs, placed the most urgent first, or none if one doesn't fit.
// If the free hours can't hold them all, then those that can wait go before the layout, and take
// the last free hours, which are the least use to the others.
pub fn laid_out(board: Board, jobs: [Job], layout: Layout) -> Board? {
  claim if result is some(fresh) {
    identical(fresh.terms, board.terms) and every job in jobs { fresh.has(job) }
  }

  var fresh = board.keeping(job => layout is :unbroken_stay and not job.can_pause)
  is_crowded =
    jobs.sum(job => board.terms.seconds_for(job)) > board.terms.free.overlap(board.terms.open)
  ordered = jobs.sorted_by(job => {
    goes_first = is_crowded and board.terms.can_wait(job)
    fills_in = job.can_pause and (goes_first or layout is :unbroken_stay | :unbroken_first)
    (not goes_first, fills_in, job.deadline, job.can_pause, -job.rank, job.id)
  })

  for done, job in ordered {
    invariant identical(fresh.terms, board.terms) and every i in 0..done { fresh.has(ordered[i]) }

    if fresh.has(job) { continue }
    is_placed = if is_crowded and board.terms.can_wait(job) {
      place_latest(edit fresh, job)
    } else if layout is :back_to_back {
      place_soonest(edit fresh, job)
    } else {
      place(edit fresh, job)
    }

    if not is_placed { return none }
  }

  fresh
}
