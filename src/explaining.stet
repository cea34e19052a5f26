// Says why the planner gave a job no slots.
import ./board { Board, Job }
import ./fitting { fit, lacks_time }

// Why a job has no slots: the line hasn't the time for it and the jobs that it can't displace, or
// it has, and a larger cap would get the job in, or the job can wait and the free hours are full.
pub type Obstacle = not_enough_time | not_enough_data | free_hours_later

pub fn obstacle(board: Board, job: Job) -> Obstacle {
  if board.terms.can_wait(job) { return :free_hours_later }
  jobs = board.jobs().filter(other => other.rank >= job.rank) + [job]
  if lacks_time(board.terms, jobs) { return :not_enough_time }

  // No cap would let those that can wait give up their free hours.
  if jobs.any(other => board.terms.can_wait(other)) and not fits_without_cap(board, job) {
    return :not_enough_time
  }

  :not_enough_data
}

fn fits_without_cap(board: Board, job: Job) -> Bool {
  var uncapped = Board(board.terms.without_cap())
  for grant in board.grants {
    if grant.job.rank >= job.rank { _ = uncapped.grant(grant.job, grant.slots) }
  }

  fit(edit uncapped, job)
}
