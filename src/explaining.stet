// Says why the planner gave a job no slots.
import ./board { Board, Job }
import ./fitting { fit, lacks_time }

// Why a job has no slots: the line hasn't the time for it and the jobs that it can't displace, or
// it has, and a larger cap would get the job in, or the job can wait and the free hours are full.
pub type Obstacle = not_enough_time | not_enough_data | free_hours_later

pub fn obstacle(board: Board, job: Job) -> Obstacle {
  if board.terms.can_wait(job) { return :free_hours_later }
  if fits_without_cap(board, job) { :not_enough_data } else { :not_enough_time }
}

fn fits_without_cap(board: Board, job: Job) -> Bool {
  jobs = board.jobs().filter(other => other.rank >= job.rank) + [job]
  if lacks_time(board.terms, jobs) { return false }

  // With no cap they'd fit back to back, unless some have to keep to the free hours.
  if not jobs.any(other => board.terms.can_wait(other)) { return true }

  var uncapped = Board(board.terms.without_cap())
  for grant in board.grants {
    if grant.job.rank >= job.rank { _ = uncapped.grant(grant.job, grant.slots) }
  }

  fit(edit uncapped, job)
}
