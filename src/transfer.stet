// One transfer, from when a script declares it until it's over.
import server/store
import ./board { Grant, Job }
import ./explaining { Obstacle }
import ./planner { Request }
import ./slot { Slot, cutting_adds_nothing, running_at, shortened_to, takes_no_more }
import ./units { ByteCount, Second, Speed, TransferSize, max_speed, minute }

const top_priority = 9

// These stop a broken script from draining the cap.
const max_retries = 100
const max_size_multiple = 3  // what a transfer's slots may add up to

pub type Name = Text where 1 <= it.size <= 200
pub type Priority = Int where 0 <= it <= top_priority

// What the script asked for.
pub data Order {
  name: Name,
  bytes: TransferSize,
  deadline: Second,
  priority: Priority,
  can_pause: Bool,
  reports_progress: Bool = false,
  bytes_per_second: Speed? = none,  // what the script can keep up
}

pub type Standing =
  | accepted
  | waiting(Obstacle)
  | canceled(Second)
  | confirmed(Second)  // by a full count, and over since then or earlier
  | given_up(Second)   // after too many retries

// The standing of a transfer that's about to be planned. The plan replaces it in the same change,
// so this reason is never saved or shown.
const not_planned_yet: Standing = :waiting(:not_enough_time)

// What has come of the script's counts.
pub data Progress {
  sent_bytes: ByteCount = 0,
  retries: Size = 0,
  // The bytes of its past slots that had to be planned again, as of the last count that replanned
  // the transfer. It's negative if the script was ahead of its slots.
  shortfall: Int = 0,
}

// `slots` are in order, and include those that are past. A transfer that lost its place partway
// through has just those.
pub type Transfer {
  pub readonly order: Order,
  pub readonly standing: Standing,
  pub readonly slots: List<Slot>,
  pub readonly progress: Progress = Progress {},
}
  claim if @standing is :accepted {
    @slots.sum(slot => slot.bytes) == @order.bytes + @progress.shortfall
  }

  claim @slots.sum(slot => slot.bytes) <= @order.bytes + @progress.shortfall
  claim 0 < @order.bytes + @progress.shortfall <= 3 * @order.bytes
  claim @progress.retries <= 100
  claim every slot in @slots { slot.span.end <= @order.deadline }
  claim if @standing is :canceled(time) | :confirmed(time) | :given_up(time) {
    every slot in @slots { slot.span.end <= time }
  }

  // No slot asks the script for more than the speed that it named.
  claim if @order.bytes_per_second is some(named) {
    every slot in @slots { slot.speed <= named }
  }

  claim (@standing is :confirmed(_)) == (@progress.sent_bytes == @order.bytes)
  claim @order.reports_progress or @progress == Progress {}

  // One that can't pause gets a slot of its whole size for each attempt.
  claim @order.can_pause or @slots.size <= 1 + @progress.retries
  claim @order.can_pause or @progress.shortfall == @progress.retries * @order.bytes
  claim if @order.reports_progress and @standing is not :canceled(_) | :confirmed(_) {
    @order.can_pause or every slot in @slots { slot.bytes == @order.bytes }
  }

pub Transfer is store.Row, Equal

pub fn Transfer.new(take order: Order) -> Transfer {
  Transfer { order, standing: not_planned_yet, slots: [] }
}

// Rule 12, as a script sees it: at the speed that it named, it gets through each slot in time.
pub proof fn named_speed_is_enough(transfer: Transfer, named: Speed) {
  require transfer.order.bytes_per_second == named
  claim every slot in transfer.slots { slot.bytes <= named * (slot.span.end - slot.span.start) }
}

pub type Status = accepted | waiting | unconfirmed | done | missed | canceled

pub fn Transfer.status(self, now: Second) -> Status {
  claim if @order.reports_progress { (result is :done) == (@progress.sent_bytes == @order.bytes) }

  match @standing {
    :accepted if @slots.any(slot => slot.span.end > now) => :accepted
    :accepted => if @order.reports_progress { :unconfirmed } else { :done }
    :waiting(_) => if @order.deadline <= now { :missed } else { :waiting }
    :canceled(_) => :canceled
    :confirmed(_) => :done
    :given_up(_) => :missed
  }
}

pub fn Transfer.is_open(self, now: Second) -> Bool {
  match @status(now) {
    :accepted | :waiting => true
    :unconfirmed => now < @order.deadline
    :done | :missed | :canceled => false
  }
}

pub fn Transfer.last_slot_end(self) -> Second {
  require @standing is :accepted

  @slots.map(slot => slot.span.end).max() else panic("an accepted transfer has slots")
}

// Returns when the transfer was over, or will be if nothing changes.
pub fn Transfer.ends_at(self) -> Second {
  claim every slot in @slots { slot.span.end <= result }
  claim every now: Second {
    if now >= result { not @is_open(now) }
  }

  match @standing {
    :accepted => if @order.reports_progress { @order.deadline } else { @last_slot_end() }
    :waiting(_) => @order.deadline
    :canceled(time) | :confirmed(time) | :given_up(time) => time
  }
}

// Returns the first time at which the plan may change. It's at least a minute away, so a script
// that asks once a minute is never surprised.
pub fn changeable_from(now: Second) -> Int {
  claim now + 60 < result <= now + 120

  (now.floor_div(minute) + 2) * minute
}

pub spec fn Transfer.fixed(self, now: Int) -> [Slot] { @slots.filter(slot => slot.is_fixed(now)) }

pub spec fn Transfer.changeable(self, now: Int) -> [Slot] {
  @slots.filter(slot => not slot.is_fixed(now))
}

pub spec fn Transfer.is_stopped(self) -> Bool {
  @standing is :canceled(_) | :confirmed(_) | :given_up(_)
}

// A transfer that's stopped has no time left on the line, and no earlier attempt is still to come.
pub spec fn Transfer.is_possible_at(self, now: Int) -> Bool {
  (not @is_stopped() or every slot in @slots { slot.span.end <= now })
    and (@order.can_pause or @is_stopped() or @fixed(now).size >= @progress.retries)
}

// What the slots that aren't fixed have to carry.
pub spec fn Transfer.left_to_plan(self, now: Int) -> Int {
  @order.bytes + @progress.shortfall - @fixed(now).sum(slot => slot.bytes)
}

// The job is what's left of this transfer, on the terms that its script gave.
pub spec fn Transfer.needs(self, job: Job, now: Int) -> Bool {
  job.bytes == @left_to_plan(now)
    and job.deadline == @order.deadline
    and job.can_pause == @order.can_pause
    and job.bytes_per_second == (@order.bytes_per_second else max_speed)
}

pub spec fn slots_of(transfers: [Transfer]) -> [Slot] {
  transfers.flat_map(transfer => transfer.slots)
}

// Returns the slots that have begun or are about to.
pub fn Transfer.fixed_slots(self, now: Second) -> List<Slot> {
  claim result == @fixed(now)

  // A slot that has begun, or begins within a minute, is fixed. One that's two minutes off isn't.
  claim every slot in @slots {
    if slot.span.start <= now + 60 { result.has(slot) }
  }

  claim every slot in result { @slots.has(slot) and slot.span.start < now + 120 }

  @slots.filter(slot => slot.span.start < changeable_from(now))
}

fn Transfer.changeable_slots(self, now: Second) -> List<Slot> {
  claim result == @changeable(now)

  @slots.filter(slot => slot.span.start >= changeable_from(now))
}

pub proof fn fixed_slots_stay_fixed(transfer: Transfer, now: Second, later: Second) {
  require now <= later
  claim every slot in transfer.fixed_slots(now) { transfer.fixed_slots(later).has(slot) }
}

pub proof fn stays_possible(transfer: Transfer, now: Int, later: Int) {
  require now <= later
  claim if transfer.is_possible_at(now) { transfer.is_possible_at(later) }
}

// Returns what's still to be planned, if anything.
pub fn Transfer.request(self, id: Size, now: Second) -> Request? {
  // No slot is left out of the plan: each is either fixed or held.
  claim if result is some(request) {
    @is_open(now) and request.job.id == id and request.held == @changeable(now)
  } else {
    not @is_possible_at(now) or @changeable(now).is_empty()
  }

  claim if result is some(request) { @needs(request.job, now) }
  claim if result is some(request) and @standing is :accepted {
    request.job.is_carried_by(request.held)
  }

  proof filter_sum(@slots, slot => slot.is_fixed(now), slot => slot.bytes)
  if not @is_open(now) { return none }
  fixed = @fixed_slots(now)

  // One that can't pause can move only while its fixed slots are those of its earlier attempts.
  if not @order.can_pause and fixed.size != @progress.retries { return none }
  bytes = @order.bytes + @progress.shortfall - fixed.sum(slot => slot.bytes)
  if bytes == 0 { return none }

  // Dropping a transfer that has begun would waste what it has sent, so that breaks a tie.
  rank = 2 * @order.priority + Int(not fixed.is_empty())
  Order { deadline, can_pause, .. } = @order
  bytes_per_second = @order.bytes_per_second else max_speed
  Request {
    job: Job { id, rank, bytes, deadline, can_pause, bytes_per_second },
    held: @changeable_slots(now),
  }
}

// When room is short, the higher priority comes first, and then a transfer that has begun.
pub proof fn ranks_follow_priorities(
  one: Transfer,
  other: Transfer,
  ids: (Size, Size),
  now: Second,
) {
  claim if one.request(ids.0, now) is some(first) and other.request(ids.1, now) is some(second) {
    (first.job.rank > second.job.rank)
      == ((one.order.priority, not one.fixed(now).is_empty())
        > (other.order.priority, not other.fixed(now).is_empty()))
  }
}

// Takes the slots that the planner found for this transfer's request.
pub fn Transfer.accept(edit self, grant: Grant, now: Second) {
  require @request(grant.job.id, now)?.job == grant.job
  claim @slots == (old self).fixed(now) + grant.slots
  claim @order == old @order and @progress == old @progress
  claim @standing is :accepted and not (old self).is_stopped()
  claim if grant.slots.all(slot => not slot.is_fixed(now)) {
    @fixed(now) == (old self).fixed(now) and @changeable(now) == grant.slots
  }

  prove if @order.reports_progress and not @order.can_pause {
    @fixed(now).sum(slot => slot.bytes) == @fixed(now).size * @order.bytes
  }

  @slots = @fixed_slots(now) + grant.slots
  @standing = :accepted
}

// Gives up the slots that can still be changed.
pub fn Transfer.put_off(edit self, obstacle: Obstacle, now: Second) {
  proved require not @is_stopped()
  claim @slots == (old self).fixed(now)
  claim @order == old @order and @progress == old @progress and @standing is :waiting(_)
  claim @fixed(now) == (old self).fixed(now) and @changeable(now).is_empty()

  @slots = @fixed_slots(now)
  @standing = :waiting(obstacle)
}

// Frees all of the time that's still to come. What may have been sent already stays counted.
pub fn Transfer.cancel(edit self, now: Second) {
  claim if (old self).is_open(now) {
    @standing == :canceled(now) and @slots == (old @slots).filter_map(slot => slot.until(now))
  } else {
    identical(self, old self)
  }

  claim every time: Int { running_at(@slots, time) <= running_at(old @slots, time) }
  claim if (old self).is_open(now) {
    every slot in @slots { slot.span.end <= now }
  }

  if not @is_open(now) { return }
  proof cutting_adds_nothing(@slots, now)
  @slots = @slots.filter_map(slot => slot.until(now))
  @standing = :canceled(now)
}

// Takes the script's count of all that it has sent so far.
pub fn Transfer.count(edit self, sent_bytes: ByteCount, now: Second) {
  require @order.reports_progress, sent_bytes <= @order.bytes
  require @status(now) is not :done | :canceled
  claim @order == old @order and @progress.sent_bytes == sent_bytes
  claim if sent_bytes == @order.bytes {
    @slots == (old @slots).filter_map(slot => slot.until(now))
  } else {
    @fixed(now) == (old self).fixed(now)
  }

  // A short count replans the transfer, unless it's over or has a fixed slot that hasn't ended.
  spec replans = sent_bytes < (old @order).bytes
    and (old self).is_open(now)
    and (old self).fixed(now).all(slot => slot.span.end <= now)
  claim if replans and (old self).is_possible_at(now) {
    is_resumed(old self, self, sent_bytes, now)
  }

  claim if not replans { @progress == Progress { ..old @progress, sent_bytes } }
  claim takes_no_more(@slots, old @slots)
  claim if (old self).is_possible_at(now) { @is_possible_at(now) }

  if sent_bytes == @order.bytes {
    proof cutting_adds_nothing(@slots, now)
    @standing = :confirmed(min(now, @ends_at()))
    @slots = @slots.filter_map(slot => slot.until(now))
  } else if @is_open(now) {
    if @fixed_slots(now).all(slot => slot.span.end <= now) { @resume_from(sent_bytes, now) }
  } else if @status(now) is :unconfirmed {
    @standing = :waiting(:not_enough_time)  // Its deadline has passed, so it's missed.
  }

  @progress.sent_bytes = sent_bytes
}

// What's left is what the script still has to send, unless that takes too many retries or bytes.
pub spec fn is_resumed(before: Transfer, after: Transfer, sent_bytes: Int, now: Second) -> Bool {
  size = before.order.bytes
  left = if before.order.can_pause { size - sent_bytes } else { size }
  retries = before.progress.retries + Int(left > before.left_to_plan(now))
  if retries > 100 or before.fixed(now).sum(slot => slot.bytes) + left > 3 * size {
    after.standing == :given_up(now) and after.progress.retries == before.progress.retries
  } else {
    after.is_open(now) and after.left_to_plan(now) == left and after.progress.retries == retries
  }
}

// Makes what's left to plan just what the script still has to send, or gives up on it.
fn Transfer.resume_from(edit self, sent_bytes: ByteCount, now: Second) {
  proved require @order.reports_progress and sent_bytes < @order.bytes and @is_open(now)
  proved require @fixed(now).all(slot => slot.span.end <= now)
  claim @order == old @order and @fixed(now) == (old self).fixed(now)
  claim takes_no_more(@slots, old @slots)
  claim if (old self).is_possible_at(now) {
    @is_possible_at(now) and is_resumed(old self, self, sent_bytes, now)
  }

  past = @fixed_slots(now)
  prove @order.can_pause or past.sum(slot => slot.bytes) == past.size * @order.bytes
  left = if @order.can_pause { @order.bytes - sent_bytes } else { @order.bytes }
  total = past.sum(slot => slot.bytes) + left
  shortfall = total - @order.bytes
  is_retry = shortfall > @progress.shortfall
  if total > max_size_multiple * @order.bytes or (is_retry and @progress.retries == max_retries) {
    @slots = past
    @standing = :given_up(now)
  } else if is_retry {
    // It holds its coming slots until it's planned again, so it still ranks as accepted already.
    @standing = not_planned_yet
    @progress.retries += 1
    @progress.shortfall = shortfall
  } else if @order.can_pause {
    prove every time: Int {
      running_at(@slots, time) == running_at(past, time) + running_at(@changeable(now), time)
    }

    coming = shortened_to(@changeable_slots(now), left)
    prove coming.all(slot => not slot.is_fixed(now))
    @slots = past + coming
    @progress.shortfall = shortfall
  }
}
