// Plays out random weeks of large transfers, and works out which can wait from NOTES.md's words,
// a night at a time. It has to share no code with the calendar or the planner.
import random
import ./connection { Connection }
import ./samples { march, sample_connection }
import ./state { sample_state }
import ./transfer { Order, Transfer }

const night = 6 * 3600

// Dates are counted as `march` counts them. These are the firsts of April to September 2027.
const firsts: List<Int> = [32, 62, 93, 123, 154, 185]

fn can_wait(order: Order, left: Int, line_speed: Int, now: Int) -> Bool {
  coming = firsts.filter(date => march(date) > now)
  speed = min(order.bytes_per_second else line_speed, line_speed)
  nights = List.filled_by(coming[2] - coming[0], index => {
    speed * (order.deadline - march(coming[0] + index)).clamp(0, night)
  })

  has_room = if order.can_pause { nights.sum() >= left } else { nights.any(bytes => bytes >= left) }
  order.deadline > march(coming[1]) and has_room
}

fn check(transfer: Transfer, line_speed: Int, now: Int) {
  fixed = transfer.slots.filter(slot => slot.span.start < now + 120)
  left = transfer.order.bytes - fixed.sum(slot => slot.bytes)
  should_wait = can_wait(transfer.order, left, line_speed, now)
  if should_wait {
    for slot in transfer.slots[fixed.size..] {
      expect slot.span.end <= slot.span.start / 86_400 * 86_400 + night
    }
  }

  if transfer.status(now) is :waiting and transfer.standing is :waiting(reason) {
    expect (reason is :free_hours_later) == should_wait
  }
}

// Sizes and deadlines are often just at the limit, or just over it.
fn random_order(edit rng: random.Rng, now: Int) -> Order {
  can_pause = rng.below(3) > 0
  speed = [5, 10, 12][rng.below(3)]
  nights = if can_pause { [1, 20, 30, 31, 45, 61][rng.below(6)] } else { 1 }
  due = [now + 3 * 86_400, march(62), march(62, 6), march(93), march(300)][rng.below(5)]
  Order {
    name: "archive",
    bytes: nights * night * min(speed, 10) + [0, 1, 9000][rng.below(3)],
    deadline: due + rng.below(3) - 1,
    priority: rng.below(2),
    can_pause,
    bytes_per_second: if speed == 10 { none } else { speed },
  }
}

test "a transfer that can wait has only free hours, and is told so just if it has to" (seed: u64) {
  set_time_limit(120s)
  var rng = random.new(seed), now = march(1 + rng.below(31), 9), state = sample_state(now)
  var line_speed = 10
  for step in 0..12 {
    match rng.below(6) {
      0 => {
        kept = rng.below(2) * 5
        terms = Connection {
          ..sample_connection(),
          cap_bytes: rng.below(3) * 2_000_000,
          household_bytes_per_second: kept,
        }

        if state.set_connection(terms, now) { line_speed = 10 - kept }
      }
      1 | 2 => now += 3600 * (1 + rng.below(60))
      else => state.add_transfer(step.zero_pad(2), random_order(edit rng, now))
    }

    state.replan(now)
    for transfer in state.transfers.all().values() { check(transfer, line_speed, now) }
  }
}
