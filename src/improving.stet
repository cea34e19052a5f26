// Moves a board's jobs to cheaper, sooner or faster slots.
import ./board { Board, Grant, Job, Terms }
import ./layouts { laid_out, layouts_for }
import ./placing { place }
import ./slot { Slot }

// Moves jobs for as long as that makes the plan better, as it may once room has been freed.
pub fn improve(edit board: Board) {
  claim identical(board.terms, old board.terms)
  claim every job: Job {
    if (old board).has(job) { board.has(job) }
  }

  while board.grants.any(grant => could_improve(board.terms, grant)) {
    before = drawback(board)
    movable =
      board.grants.filter(grant => could_improve(board.terms, grant)).map(grant => grant.job)
    for job in movable.sorted_by(job => (-job.rank, job.id)) {
      var moved = board.keeping(other => other != job)
      if place(edit moved, job) and is_better(moved, board) { board = moved }
    }

    if drawback(board) != before { continue }
    for layout in layouts_for(board.jobs()) {
      fresh = laid_out(board, board.jobs(), layout) else continue
      if is_better(fresh, board) { board = fresh }
    }

    if drawback(board) == before { return }
  }
}

fn could_improve(terms: Terms, grant: Grant) -> Bool {
  is_slow(terms, grant)
    or grant.slots.any(slot => not terms.free.covers(slot.span) or slot.span.end > terms.month_end)
}

fn is_slow(terms: Terms, grant: Grant) -> Bool {
  grant.slots.any(slot => slot.speed < terms.speed_for(grant.job))
}

// A slot's last second is charged in full, so speeding one up is worth a second's metered bytes. No
// move slows a job down again, so this can't go round in circles.
fn is_better(after: Board, before: Board) -> Bool {
  if drawback(after) < drawback(before) { return true }
  added = after.spent() - before.spent()
  before.grants.any(was => {
    added <= before.terms.speed_for(was.job)
      and is_slow(before.terms, was)
      and after.grants.any(grant => grant.job == was.job and not is_slow(after.terms, grant))
  })
}

// A plan is better if it has fewer metered bytes, or else leaves less for next month, or else has
// less in slots that were planned when the line was slower.
fn drawback(board: Board) -> (Int, Int, Int) {
  late = bytes_where(board, (_, slot) => slot.span.end > board.terms.month_end)
  slow = bytes_where(board, (job, slot) => slot.speed < board.terms.speed_for(job))
  (board.spent(), late, slow)
}

fn bytes_where(board: Board, is_counted: fn(Job, Slot) -> Bool) -> Int {
  board.grants.sum(grant => {
    grant.slots.sum(slot => if is_counted(grant.job, slot) { slot.bytes } else { 0 })
  })
}
