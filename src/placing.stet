// Finds slots for one job in a board's idle time.
import ./board { Board, Job }
import ./slot { Slot }
import ./span { Span, Spans }
import ./units { Speed, hour }

// A slot that has begun can't be taken back, so a job that can pause gets short ones. The plan can
// then make way within the hour for the household, or for an urgent transfer.
const longest_piece = hour

// Grants the job the slots that have the fewest metered bytes, and returns false if it doesn't fit
// around those that are there.
pub fn place(edit board: Board, job: Job) -> Bool {
  claim identical(board.terms, old board.terms)
  claim if result { board.has(job) } else { identical(board, old board) }
  claim every other: Job {
    if (old board).has(other) { board.has(other) }
  }

  found = if job.can_pause { in_pieces(board, job) } else { unbroken(board, job) }
  slots = found else return false
  if not board.grant(job, slots) { panic("the slots that were found fit the board") }
  true
}

// Grants the job the first idle time that's long enough, and returns false if it costs too much.
pub fn place_soonest(edit board: Board, job: Job) -> Bool {
  claim identical(board.terms, old board.terms)
  claim if result { board.has(job) }
  claim every other: Job {
    if (old board).has(other) { board.has(other) }
  }

  slots = soonest(board, job, gaps_for(board, job)) else return false
  board.grant(job, slots)
}

// Grants the job the last idle time that's long enough, and returns false if it costs too much.
pub fn place_latest(edit board: Board, job: Job) -> Bool {
  claim identical(board.terms, old board.terms)
  claim if result { board.has(job) }
  claim every other: Job {
    if (old board).has(other) { board.has(other) }
  }

  slots = latest(board, job) else return false
  board.grant(job, slots)
}

fn soonest(board: Board, job: Job, gaps: [Span]) -> List<Slot>? {
  speed = board.terms.speed_for(job)
  if not job.can_pause {
    first = try gaps.first_where(gap => gap.seconds() >= board.terms.seconds_for(job))
    return [Slot(first.start, job.bytes, speed)]
  }

  var slots = List<Slot>()
  if fill(edit slots, gaps, board.idle, job.bytes, speed) < job.bytes { return none }
  slots
}

fn latest(board: Board, job: Job) -> List<Slot>? {
  gaps = gaps_for(board, job)
  var needed = board.terms.seconds_for(job)
  for index, gap in reverse gaps {
    if gap.seconds() >= needed {
      return soonest(board, job, [Span { ..gap, start: gap.end - needed }] + gaps[index + 1..])
    }

    if job.can_pause { needed -= gap.seconds() }
  }

  none
}

// Returns the idle time before the job's deadline, and only its free hours if the job can wait.
fn gaps_for(board: Board, job: Job) -> List<Span> {
  start = board.terms.open.start
  if job.deadline <= start { return [] }
  gaps = board.idle.within(Span { start, end: job.deadline })
  if board.terms.can_wait(job) { gaps.flat_map(gap => board.terms.free.within(gap)) } else { gaps }
}

// Fills the earliest free hours, and then the earliest metered ones.
fn in_pieces(board: Board, job: Job) -> List<Slot>? {
  speed = board.terms.speed_for(job)
  gaps = gaps_for(board, job)
  var slots = List<Slot>(), needed: Int = job.bytes
  needed -= fill(edit slots, gaps, board.terms.free, needed, speed)
  for month, allowance in board.terms.allowances {
    affordable = min(needed, board.left[month])
    needed -= fill(edit slots, gaps, allowance.metered, affordable, speed)
  }

  if needed > 0 { return none }
  slots.sort_by_int(slot => slot.span.start)
  slots
}

// Adds slots for up to `bytes` where the gaps meet `hours`, and returns how many bytes they hold.
fn fill(edit slots: List<Slot>, gaps: [Span], hours: Spans, bytes: Int, speed: Speed) -> Int {
  var filled = 0
  for gap in gaps {
    if filled == bytes { break }
    for span in hours.within(gap) {
      for start in span.start..span.end by longest_piece {
        if filled == bytes { return filled }
        piece = min(bytes - filled, speed * min(span.end - start, longest_piece))
        slots.push(Slot(start, piece, speed))
        filled += piece
      }
    }
  }

  filled
}

// Returns the earliest of the slots that have the fewest metered bytes.
fn unbroken(board: Board, job: Job) -> List<Slot>? {
  speed = board.terms.speed_for(job)
  seconds = job.bytes.ceil_div(speed)
  limits = allowance_limits(board, seconds, speed)
  var best: List<Slot>? = none, least = 0
  for gap in gaps_for(board, job) {
    if gap.seconds() < seconds { continue }
    for start in starts_to_try(board, gap, seconds, limits) {
      slot = Slot(start, job.bytes, speed)
      cost = cost_on(board, slot) else continue
      if cost == 0 { return [slot] }
      if best is none or cost < least {
        best = [slot]
        least = cost
      }
    }
  }

  best
}

// Returns the slot's metered bytes, or none if either month can't afford its part.
fn cost_on(board: Board, slot: Slot) -> Int? {
  this_month = slot.metered_bytes(board.terms.allowances[0].metered)
  next_month = slot.metered_bytes(board.terms.allowances[1].metered)
  if this_month > board.left[0] or next_month > board.left[1] { return none }
  this_month + next_month
}

// As a slot slides through a gap, its cost only stops falling where its start leaves metered hours
// or its end meets them. So the best start is one of those, an end of the gap, or one of `limits`.
fn starts_to_try(board: Board, gap: Span, seconds: Int, limits: [Int]) -> List<Int> {
  var starts: List<Int> = [gap.start, gap.end - seconds]
  starts.extend(limits)
  for allowance in board.terms.allowances {
    for span in allowance.metered.within(gap) { starts.extend([span.start - seconds, span.end]) }
  }

  starts.retain(start => gap.start <= start <= gap.end - seconds)
  starts.sort()
  starts.dedup()
  starts
}

// Returns the starts at which a slot that runs from this month into the next would use up all of
// one month's allowance.
fn allowance_limits(board: Board, seconds: Int, speed: Speed) -> List<Int> {
  var starts = List<Int>(), affordable = board.left[0] / speed
  for span in reverse board.terms.allowances[0].metered.items {
    if span.seconds() > affordable {
      starts.push(span.end - affordable)
      break
    }

    affordable -= span.seconds()
  }

  affordable = board.left[1] / speed
  for span in board.terms.allowances[1].metered.items {
    if span.seconds() > affordable {
      starts.push(span.start + affordable - seconds)
      break
    }

    affordable -= span.seconds()
  }

  starts
}
