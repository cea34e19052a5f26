// The plan that's being drawn up. The planner's searches only propose slots, and a Board takes them
// only if they keep its claims, so no search can make a plan that breaks one.
import ./outlook { Outlook }
import ./slot { Slot, running_at, total_metered_bytes }
import ./span { Span, Spans }
import ./units { Second, Speed, TransferSize, day, max_speed }

// How many bytes transfers may send during one month's metered seconds.
pub data Allowance { metered: Spans, bytes: Size }

// What there is to share out: the line during `open`, and this month's and next month's bytes.
pub type Terms {
  pub readonly open: Span,
  pub readonly month_end: Second,
  pub readonly speed: Speed,
  pub readonly allowances: [Allowance; 2],
  pub readonly free: Spans,  // the open seconds that neither month meters
  pub readonly outlook: Outlook,
}

pub fn Terms.new(
  open: Span,
  month_end: Second,
  speed: Speed,
  take allowances: [Allowance; 2],
  take outlook: Outlook,
) -> Terms {
  var free = Spans.of(open)
  for allowance in allowances {
    for span in allowance.metered.items { free.remove(span) }
  }

  Terms { open, month_end, speed, allowances, free, outlook }
}

// Returns the same terms, with more bytes than any line could send.
pub fn Terms.without_cap(self) -> Terms {
  var terms = copy self
  for edit allowance in terms.allowances { allowance.bytes = max_speed * 32 * day }

  terms
}

// The part of a transfer that needs slots. `id` tells the jobs of one plan apart, and a higher
// `rank` comes first when there isn't room for all.
pub data Job {
  id: Size,
  rank: Int = 0,
  bytes: TransferSize,
  deadline: Second,
  can_pause: Bool,
  bytes_per_second: Speed = max_speed,  // its Order's, or no limit if that names none
}

// Sorts the most urgent job first.
pub fn Job.urgency(self) -> (Int, Bool, Int, Int) { (@deadline, @can_pause, -@rank, @id) }

pub fn Terms.speed_for(self, job: Job) -> Speed { min(job.bytes_per_second, @speed) }

pub fn Terms.seconds_for(self, job: Job) -> Int { job.bytes.ceil_div(@speed_for(job)) }

pub spec fn Terms.can_wait_spec(self, job: Job) -> Bool {
  @outlook.can_wait_spec(@seconds_for(job), job.deadline, job.can_pause)
}

pub fn Terms.can_wait(self, job: Job) -> Bool {
  claim result == @can_wait_spec(job)

  @outlook.can_wait(@seconds_for(job), job.deadline, job.can_pause)
}

// The slots carry the whole job as its script asked, whether they're in free hours or metered ones.
pub spec fn Job.is_carried_by(self, slots: [Slot]) -> Bool {
  slots.sum(slot => slot.bytes) == @bytes
    and slots.all(slot => slot.span.end <= @deadline)
    and slots.all(slot => slot.speed <= @bytes_per_second)
    and (@can_pause or slots.size == 1)
}

// The slots carry the job, and have no metered bytes if it can wait.
pub spec fn Job.is_carried_in_allowed_hours(self, slots: [Slot], terms: Terms) -> Bool {
  @is_carried_by(slots) and (not terms.can_wait_spec(self) or are_free(slots, terms))
}

pub spec fn are_free(slots: [Slot], terms: Terms) -> Bool {
  every month in 0..2 {
    slots.sum(slot => slot.cost(terms.allowances[month].metered)) == 0
  }
}

pub type Grant { pub readonly job: Job, pub readonly slots: List<Slot> }
  // The slots add up to the job's full size, by its deadline.
  claim @slots.sum(slot => slot.bytes) == @job.bytes
  claim every slot in @slots { slot.span.end <= @job.deadline }
  // None is too fast for the job's script.
  claim every slot in @slots { slot.speed <= @job.bytes_per_second }
  // A job that can't pause has one unbroken slot.
  claim @job.can_pause or @slots.size == 1

fn Grant.of(job: Job, slots: [Slot]) -> Grant? {
  is_whole = slots.sum(slot => slot.bytes) == job.bytes and (job.can_pause or slots.size == 1)
  if not is_whole or slots.any(slot => slot.span.end > job.deadline) { return none }
  if slots.any(slot => slot.speed > job.bytes_per_second) { return none }
  Grant { job, slots }
}

spec fn cost_of(grants: [Grant], metered: Spans) -> Int {
  grants.sum(grant => grant.slots.sum(slot => slot.cost(metered)))
}

pub type Board {
  pub readonly terms: Terms,
  pub readonly grants: List<Grant>,
  pub readonly idle: Spans,
  pub readonly left: [Size; 2],  // of each month's allowance
}
  // Each second that's open is either idle or in exactly one slot, and no other second is in any.
  claim every time: Int {
    @grants.sum(grant => running_at(grant.slots, time)) + Int(@idle.has(time))
      == Int(@terms.open.has(time))
  }

  // No slot is too fast.
  claim every grant in @grants {
    every slot in grant.slots { slot.speed <= @terms.speed }
  }

  // A job that can wait has no metered bytes.
  claim every grant in @grants {
    if @terms.can_wait_spec(grant.job) { are_free(grant.slots, @terms) }
  }

  // Neither month's allowance is overspent, since what's left of it is never negative.
  claim every month in 0..2 {
    cost_of(@grants, @terms.allowances[month].metered) + @left[month]
      == @terms.allowances[month].bytes
  }

pub fn Board.new(take terms: Terms) -> Board {
  left = [terms.allowances[0].bytes, terms.allowances[1].bytes]
  Board { terms, grants: [], idle: Spans.of(terms.open), left }
}

pub spec fn Board.slots_at(self, time: Int) -> Int {
  @grants.sum(grant => running_at(grant.slots, time))
}

pub spec fn Board.cost(self, metered: Spans) -> Int { cost_of(@grants, metered) }

pub fn Board.has(self, job: Job) -> Bool { @grants.any(grant => grant.job == job) }

pub fn Board.jobs(self) -> List<Job> { @grants.map(grant => grant.job) }

// Returns a board that has only the chosen jobs, each with the slots that it has here.
pub fn Board.keeping(self, is_chosen: pure fn(Job) -> Bool) -> Board {
  claim identical(result.terms, @terms)
  claim every grant in @grants {
    if is_chosen(grant.job) { result.has(grant.job) }
  }

  var board = Board(copy @terms)
  for grant in @grants {
    if is_chosen(grant.job) and not board.grant(grant.job, grant.slots) {
      panic("slots that fit beside others fit without them")
    }
  }

  board
}

// Returns how many bytes of the two allowances have been granted.
pub fn Board.spent(self) -> Int {
  @terms.allowances[0].bytes - @left[0] + @terms.allowances[1].bytes - @left[1]
}

pub fn Board.idle_free_seconds(self) -> Int { @idle.items.sum(gap => @terms.free.overlap(gap)) }

pub spec fn Board.has_room_for(self, slots: [Slot]) -> Bool {
  (every time: Int { running_at(slots, time) <= Int(@idle.has(time)) })
    and slots.all(slot => slot.speed <= @terms.speed)
    and every month in 0..2 {
      slots.sum(slot => slot.cost(@terms.allowances[month].metered)) <= @left[month]
    }
}

// Gives the job these slots, or returns false if they'd break a claim.
pub fn Board.grant(edit self, job: Job, slots: [Slot]) -> Bool {
  claim result
    == (job.is_carried_in_allowed_hours(slots, @terms) and (old self).has_room_for(slots))
  claim if not result { identical(self, old self) }
  claim identical(@terms, old @terms)
  claim if result { @has(job) }
  claim every other: Job {
    if (old self).has(other) { @has(other) }
  }

  grant = Grant.of(job, slots) else return false
  if slots.any(slot => slot.speed > @terms.speed) { return false }
  this_month =
    Size.of(@left[0] - total_metered_bytes(slots, @terms.allowances[0].metered)) else return false
  next_month =
    Size.of(@left[1] - total_metered_bytes(slots, @terms.allowances[1].metered)) else return false
  if [this_month, next_month] != @left and @terms.can_wait(job) { return false }
  idle = without(@idle, slots) else return false
  @grants.push(grant)
  @idle = idle
  @left = [this_month, next_month]
  true
}

// Returns what's left of `idle` after the slots, or none if one of them needs time that's taken.
fn without(idle: Spans, slots: [Slot]) -> Spans? {
  claim if result is some(rest) {
    every time: Int {
      running_at(slots, time) + Int(rest.has(time)) == Int(idle.has(time))
    }
  } else {
    any time: Int { running_at(slots, time) > Int(idle.has(time)) }
  }

  var rest = copy idle
  for done, slot in slots {
    invariant every time: Int {
      running_at(slots[..done], time) + Int(rest.has(time)) == Int(idle.has(time))
    }

    if not rest.covers(slot.span) { return none }
    rest.remove(slot.span)
  }

  rest
}
