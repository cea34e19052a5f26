// Plays out random days around the end of March, and checks them as the provider and the scripts
// would. The bill is added up from the clock alone, with nothing of the planner's or the budget's.
import random
import server/saved_state
import ./connection { Connection }
import ./progress_model { Script }
import ./report { Report }
import ./samples { march, sample_connection }
import ./slot { Slot }
import ./span { Span }
import ./state { State, sample_state }
import ./transfer { Order, Transfer }

type Amount = Int where 1 <= it <= 40
type Hours = Int where 1 <= it <= 120
type Few = Int where 0 <= it <= 3
type Pace = Int where 1 <= it <= 12  // The line carries 10 bytes a second.

type Step =
  | declare(Amount, Hours, Few, Bool, Bool, Pace?)
  | cancel(Few)
  | count(Few, Few)     // and how many thirds of it were sent
  | pass(Amount, Bool)  // and whether the router is up
  | binge(Amount)       // the household goes beyond its ordinary use
  | change_terms(Few)
  | keep_speed(Few)  // for the household

type World { state: State, now: Int, scripts: List<Script> = [], is_ordinary: Bool = true }

// Returns what a script sends in the hour from `start`, going at full speed until it's finished.
fn sent_in_hour(slot: Slot, start: Int) -> Int {
  by_end = ((start + 3600 - slot.span.start) * slot.speed).clamp(0, slot.bytes)
  by_end - ((start - slot.span.start) * slot.speed).clamp(0, slot.bytes)
}

// Reports the hour from `start`, in which the household ordinarily uses 100 bytes.
fn World.report(edit self, start: Int, extra: Int) {
  server_bytes = @state.slots().sum(slot => sent_in_hour(slot, start))
  span = Span { start, end: start + 3600 }
  @state.reports.put(start, Report { span, bytes: server_bytes + 100 + extra, server_bytes })
}

fn World.count(edit self, index: Int, thirds: Int) {
  transfer = @state.transfers.get(index.zero_pad(4)) else return
  if not @scripts[index].may_count() { return }
  sent_bytes = transfer.order.bytes * thirds / 3
  @scripts[index].count(sent_bytes, transfer.slots, @now)
  @state.count_progress(index.zero_pad(4), sent_bytes, @now)
}

fn World.take_step(edit self, step: Step) {
  match step {
    :declare(size, hours, priority, can_pause, reports_progress, bytes_per_second) => {
      deadline = @now + hours * 3600
      bytes = size * size * 211
      order = Order {
        name: "a",
        bytes,
        deadline,
        priority,
        can_pause,
        reports_progress,
        bytes_per_second,
      }

      @scripts.push(Script(order))
      @state.transfers.insert(@state.transfers.size().zero_pad(4), Transfer(order))
    }
    :cancel(index) => if @state.transfers.get(index.zero_pad(4)) is some(transfer) {
      @scripts[index].cancel(transfer.slots, @now)
      _ = @state.cancel_transfer(index.zero_pad(4), @now)
    }
    :count(index, thirds) => @count(index, thirds)
    :pass(size, is_reported) => {
      first = @now / 3600
      @now += size * size * 60
      if is_reported {
        for hour in first..@now / 3600 { @report(hour * 3600, 0) }
      }
    }
    :binge(size) => {
      @is_ordinary = false
      @report((@now / 3600 - 1) * 3600, size * 1000)
    }
    :change_terms(choice) => {
      @is_ordinary = false
      usual = sample_connection()
      @state.connection = match choice {
        0 => Connection { ..usual, free_hours: none }
        1 => Connection { ..usual, time_zone: "Europe/Berlin" }
        2 => Connection { ..usual, reset_day: 30 }
        else => Connection { ..usual, margin_bytes: 30_000 }
      }
    }
    :keep_speed(share) => {
      terms = Connection { ..@state.required_connection(), household_bytes_per_second: 3 * share }
      _ = @state.set_connection(terms, @now)
    }
  }

  @state.replan(@now)
}

// Returns the bill for the days from `first` up to `end`, if the household's use is ordinary.
fn bill(slots: [Slot], first: Int, end: Int) -> Int {
  var total = (end - first) * 18 * 100
  for slot in slots {
    for hour in max(slot.span.start, march(first)) / 3600
        ..min(slot.span.end + 3599, march(end)) / 3600 {
      if hour % 24 >= 6 { total += sent_in_hour(slot, hour * 3600) }
    }
  }

  total
}

fn World.check(self) {
  slots = @state.slots().sorted_by(slot => slot.span.start)
  for index in 1..slots.size { expect slots[index - 1].span.end <= slots[index].span.start }
  expect slots.all(slot => slot.bytes <= 10 * (slot.span.end - slot.span.start))
  kept_speed = @state.required_connection().household_bytes_per_second
  expect slots.all(slot => slot.span.end <= @now or slot.speed + kept_speed <= 10)
  for index, transfer in @state.transfers.all().values() {
    expect transfer.slots.map(slot => slot.span.start).is_sorted()
    expect transfer.slots.all(slot => slot.span.end <= transfer.order.deadline)
    @scripts[index].check(transfer, @now)
  }

  if @is_ordinary {
    expect bill(slots, 1, 32) <= 100_000 and bill(slots, 32, 62) <= 100_000
  }
}

// With as much room as before, a transfer loses its place only if one of at least its priority
// gains one. An unconfirmed transfer has no place to lose, and a retry has to gain one afresh.
fn check_displaced(before: State, after: State) {
  var admitted = List<Int>(), displaced = List<Int>()
  for (id, transfer) in after.transfers.all().to_list() {
    was_accepted = before.transfers.get(id) is some(was)
      and was.standing is :accepted
      and was.status(after.planned_at) is not :unconfirmed
      and was.progress.retries == transfer.progress.retries
    priority = transfer.order.priority
    if transfer.status(after.planned_at) is :accepted and not was_accepted {
      admitted.push(priority)
    }

    if transfer.standing is :waiting(_) and was_accepted { displaced.push(priority) }
  }

  expect displaced.all(loser => admitted.any(winner => winner >= loser))
}

fn World.take_checked_step(edit self, step: Step) {
  before = copy @state
  @take_step(step)
  var tx = saved_state.fake_tx("", Moment.from_seconds(@now))
  saved_state.run_rules(before, @state, edit tx)
  expect tx.broken_rule is none
  @check()
  if step is :declare(_, _, _, _, _, _) | :cancel(_) | :count(_, _) {
    check_displaced(before, @state)
  }
}

test "whatever happens the rules hold, and an ordinary month's bill is under the cap" (
  steps: List<Step>,
  is_calm: Bool,
) {
  set_time_limit(120s)
  now = march(29, 9)
  var world = World { state: sample_state(now), now }
  for step in steps.first_items(25) {
    if is_calm and step is :binge(_) | :change_terms(_) { continue }
    world.take_checked_step(step)
  }
}

// Steps that are drawn evenly seldom count one transfer often enough to use up its retries.
test "whatever four busy scripts count, the rules hold and the bill is under the cap" (seed: u64) {
  set_time_limit(120s)
  play_busy_scripts(seed, [none, none, none, none])
}

test "whatever speeds four busy scripts name, the rules hold and the bill is under the cap" (
  seed: u64,
  speeds: [Pace; 3],
) {
  set_time_limit(120s)
  play_busy_scripts(seed, [speeds[0], speeds[1], none, speeds[2]])
}

fn play_busy_scripts(seed: u64, speeds: [Pace?; 4]) {
  now = march(30, 23)
  var rng = random.new(seed), world = World { state: sample_state(now), now }
  for speed in speeds {
    (size, hours) = (1 + rng.below(24), 1 + rng.below(60))
    world.take_checked_step(:declare(size, hours, rng.below(3), rng.below(3) > 0, true, speed))
  }

  for _ in 0..50 {
    world.take_checked_step(match rng.below(40) {
      0 => :cancel(rng.below(4))
      1 => :count(rng.below(4), 3)
      2..=18 => :pass(1 + rng.below(18), rng.below(2) == 0)
      else => :count(rng.below(4), rng.below(3))
    })
  }
}
