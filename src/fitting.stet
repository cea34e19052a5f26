// Makes room on a board for one more job, and takes nobody's place for it.
import ./board { Board, Job, Terms }
import ./layouts { laid_out, layouts_for }
import ./placing { place }
import ./span { Span }
import ./waiting

// Gives the job slots if that leaves every other job with some too, though it may move them.
pub fn fit(edit board: Board, job: Job) -> Bool {
  claim identical(board.terms, old board.terms)
  claim every grant in old board.grants { board.has(grant.job) }
  claim if result { board.has(job) } else { identical(board, old board) }

  if place(edit board, job) { return true }
  if waiting.lacks_free_hours(board, job) { return false }
  jobs = board.jobs() + [job]
  if is_overbooked(board.terms, jobs) or lacks_time(board.terms, jobs) { return false }
  for layout in layouts_for(jobs) {
    fresh = laid_out(board, jobs, layout) else continue
    if not waiting.may_move_others_for(job, board, fresh) { continue }
    board = fresh
    return true
  }

  false
}

// Returns whether more bytes are due by some deadline than any plan could send. Most jobs that wait
// do so for this reason, which is far quicker to find than by trying each layout. It goes by the
// line's speed, so slower jobs may pass it and still not fit.
pub fn is_overbooked(terms: Terms, jobs: [Job]) -> Bool {
  var due = 0
  for job in jobs.sorted_by(job => job.deadline) {
    due += job.bytes
    span = Span { start: terms.open.start, end: max(job.deadline, terms.open.start) }
    metered =
      terms.allowances.sum(month => min(month.bytes, terms.speed * month.metered.overlap(span)))
    if due > terms.speed * terms.free.overlap(span) + metered { return true }
  }

  false
}

// If there's time for the jobs at all, there's time for them back to back, the most urgent first.
pub fn lacks_time(terms: Terms, jobs: [Job]) -> Bool {
  var end: Int = terms.open.start
  for job in jobs.sorted_by(job => job.deadline) {
    end += terms.seconds_for(job)
    if end > min(job.deadline, terms.open.end) { return true }
  }

  false
}
