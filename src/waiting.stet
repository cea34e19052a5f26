// How the planner makes room where some jobs can wait for free hours (rule 5). outlook.stet says
// which jobs those are, and a Board grants them no metered bytes.
import ./board { Board, Job }
import ./placing { place_latest }

// If the free hours can't hold all the jobs, this gives those that can wait the last ones, which
// are the least use to the others. Returns false if one of them doesn't fit.
pub fn set_aside(edit board: Board, jobs: [Job]) -> Bool {
  claim identical(board.terms, old board.terms)

  needed = jobs.sum(job => board.terms.seconds_for(job))
  if needed <= board.terms.free.overlap(board.terms.open) { return true }

  // Those that can't pause choose first, since the others can fill in around them.
  able = jobs.filter(job => board.terms.can_wait(job))
  for job in able.sorted_by(job => (job.can_pause, job.urgency())) {
    if not board.has(job) and not place_latest(edit board, job) { return false }
  }

  true
}

// A job that can wait has to make do with as much free time as is idle already.
pub fn lacks_free_hours(board: Board, job: Job) -> Bool {
  board.terms.can_wait(job) and board.idle_free_seconds() < board.terms.seconds_for(job)
}

// Nobody is moved into metered hours to admit a job that can wait.
pub fn may_move_others_for(job: Job, before: Board, after: Board) -> Bool {
  after.spent() <= before.spent() or not before.terms.can_wait(job)
}
