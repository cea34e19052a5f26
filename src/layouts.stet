// Places all of a plan's jobs afresh, for when moving one isn't enough.
import ./board { Board, Job }
import ./placing { place, place_soonest }
import ./waiting

// The ways to place jobs afresh. If some jobs can't pause, or their speeds differ, all of them may
// miss a plan that fits.
pub type Layout =
  | by_deadline     // each job in turn takes the cheapest time that's left
  | unbroken_stay   // the same, but those that can't pause keep their slots
  | unbroken_first  // the same, but those that can't pause choose first
  | back_to_back    // each job in turn takes the soonest time, whatever it costs

pub fn layouts_for(jobs: [Job]) -> List<Layout> {
  if jobs.all(job => job.can_pause) { return [:by_deadline] }  // At one speed, it's the best.
  if jobs.any(job => job.can_pause) { Layout.all } else { [:by_deadline, :back_to_back] }
}

// Returns a board with just these jobs, placed the most urgent first, or none if one doesn't fit.
pub fn laid_out(board: Board, jobs: [Job], layout: Layout) -> Board? {
  claim if result is some(fresh) {
    identical(fresh.terms, board.terms) and every job in jobs { fresh.has(job) }
  }

  var fresh = board.keeping(job => layout is :unbroken_stay and not job.can_pause)
  if not waiting.set_aside(edit fresh, jobs) { return none }
  ordered = jobs.sorted_by(job => (layout.leaves_for_last(job), job.urgency()))
  for done, job in ordered {
    invariant identical(fresh.terms, board.terms) and every i in 0..done { fresh.has(ordered[i]) }

    if fresh.has(job) { continue }
    is_placed = if layout is :back_to_back {
      place_soonest(edit fresh, job)
    } else {
      place(edit fresh, job)
    }

    if not is_placed { return none }
  }

  fresh
}

fn Layout.leaves_for_last(self, job: Job) -> Bool {
  job.can_pause and self is :unbroken_stay | :unbroken_first
}
