// Who gives way when room is short, once some transfers have begun.
import random
import server/scenarios { Reply, move_clock }
import ./connection { Connection }
import ./samples { march, sample_connection }
import ./scenes {
  budget_at, call_off, days_only, declare, gb, latest, nights_only, order, with_terms,
}
import ./state { sample_state }
import ./transfer { Order, Transfer }

fn total_bytes(reply: Reply) -> Int {
  List.filled_by(reply.int_at("slots.size"), index => reply.int_at("slots.{index}.bytes")).sum()
}

test "a download that has begun gives way to a backup, and comes back for the rest" with scenarios {
  with_terms(nights_only, () => {
    isos = declare(order(54 * gb, "02T06:00", priority: 0))
    move_clock(15h + 30m)
    backup = declare(order(18 * gb, "02T06:00", priority: 9))
    expect backup.text_at("status") == "accepted"
    expect backup.text_at("slots.0.from") == "2027-03-02T01:00:00Z"
    expect backup.text_at("slots.1.to") == "2027-03-02T03:00:00Z"

    waiting = latest(isos)
    expect waiting.text_at("status") == "waiting" and waiting.text_at("reason") == "not_enough_time"
    expect waiting.int_at("slots.size") == 1
    expect waiting.text_at("slots.0.from") == "2027-03-02T00:00:00Z"
    expect waiting.text_at("slots.0.to") == "2027-03-02T01:00:00Z"

    move_clock(20m)
    expect latest(isos).body == waiting.body
    _ = call_off(backup)
    resumed = latest(isos)
    expect resumed.text_at("status") == "accepted"
    expect resumed.int_at("slots.size") == 6 and total_bytes(resumed) == 54 * gb
  })
}

test "a download that has begun keeps its place against an equal, or if it can't pause"
    with scenarios {
  (priority, can_pause, backup_priority) = each((5, true, 5), (0, false, 9))
  with_terms(nights_only, () => {
    isos = declare(order(54 * gb, "02T06:00", priority, can_pause))
    move_clock(15h + 30m)
    expect declare(order(18 * gb, "02T06:00", backup_priority)).text_at("status") == "waiting"
    expect isos.text_at("status") == "accepted" and latest(isos).body == isos.body
  })
}

test "of two equal priorities, the one that hasn't begun gives way, though it's older"
    with scenarios {
  with_terms(nights_only, () => {
    older = declare(order(27 * gb, "02T06:00"))
    newer = declare(order(27 * gb, "02T03:00"))
    expect newer.text_at("slots.0.from") == "2027-03-02T00:00:00Z"
    move_clock(15h + 30m)
    urgent = declare(order(9 * gb, "02T06:00", priority: 9))
    statuses = [urgent, newer, older].map(reply => latest(reply).text_at("status"))
    expect statuses == ["accepted", "accepted", "waiting"]
  })
}

test "the daytime bytes of a download that gave way stay counted" with scenarios {
  with_terms(days_only(54 * gb), () => {
    isos = declare(order(54 * gb, "05T00:00", priority: 0))
    expect isos.text_at("slots.0.from") == "2027-03-01T09:02:00Z"
    move_clock(30m)
    expect declare(order(18 * gb, "05T00:00", priority: 9)).text_at("status") == "accepted"
    waiting = latest(isos)
    expect waiting.text_at("status") == "waiting" and waiting.text_at("reason") == "not_enough_data"
    expect waiting.int_at("slots.size") == 1 and total_bytes(waiting) == 9 * gb
    expect budget_at("this_month.planned_bytes") == 27 * gb
  })
}

// Returns which transfers should be accepted, if all can pause and have only what's left of the
// night that ends on the 2nd. Each in turn gets its remainder, if there's still room for that.
fn should_be_accepted(transfers: [Transfer], now: Int) -> List<Bool> {
  fixed = transfers.map(transfer => transfer.slots.filter(slot => slot.span.start < now + 120))
  busy_until = fixed.flat_map(slots => slots.map(slot => slot.span.end)).max() else march(2)
  turns = List.filled_by(transfers.size, id => id).sorted_by(id => {
    (-transfers[id].order.priority, fixed[id].is_empty(), transfers[id].standing != :accepted, id)
  })

  var room = 10 * (march(2, 6) - max(busy_until, now + 120))
  var accepted = List.filled(transfers.size, false)
  for id in turns {
    remainder = transfers[id].order.bytes - fixed[id].sum(slot => slot.bytes)
    accepted[id] = remainder <= room
    if accepted[id] { room -= remainder }
  }

  accepted
}

test "a night is shared by priority, then to those begun, those accepted, and the older" (
  seed: u64,
) {
  set_time_limit(120s)
  var rng = random.new(seed), now = march(1, 23), state = sample_state(now)
  state.connection = Connection { ..sample_connection(), cap_bytes: 0 }
  for step in 0..30 {
    now += 600 * rng.below(2)
    if rng.below(4) == 0 {
      _ = state.cancel_transfer(rng.below(step + 1).zero_pad(2), now)
    } else {
      (bytes, priority) = (6000 * (1 + rng.below(18)), rng.below(4))
      wanted = Order { name: "a", bytes, deadline: march(2, 6), priority, can_pause: true }
      state.add_transfer(step.zero_pad(2), wanted)
    }

    before = state.transfers.all().values()
    state.replan(now)
    after = state.transfers.all().values().filter(transfer => transfer.standing is not :canceled(_))
    expect after.map(transfer => transfer.standing == :accepted)
      == should_be_accepted(before.filter(transfer => transfer.standing is not :canceled(_)), now)
  }
}
