// Rules 1, 2, 5 and 6 of NOTES.md, as claims state them. audit.stet tests all but rule 5 before
// each save.
import ./budget { Budget, Month }
import ./connection { Connection }
import ./slot { Slot, running_at }
import ./transfer { Transfer }
import ./units { Second, day, max_speed }

pub spec fn are_apart(slots: [Slot]) -> Bool {
  every time: Int { running_at(slots, time) <= 1 }
}

// Each slot that hasn't ended leaves the household its share of the line's speed.
pub spec fn leave_speed(slots: [Slot], connection: Connection, now: Int) -> Bool {
  every slot in slots {
    slot.span.end <= now
      or slot.speed + connection.household_bytes_per_second <= connection.line_bytes_per_second
  }
}

// If a slot that could still be taken back has any of the month's metered bytes, then the usage,
// all the slots and the reserve fit under the cap together.
pub spec fn leave_reserve(slots: [Slot], month: Month, now: Int) -> Bool {
  changeable = slots.filter(slot => not slot.is_fixed(now)).sum(slot => slot.cost(month.metered))
  committed = month.used_bytes + slots.sum(slot => slot.cost(month.unreported))
  changeable == 0 or committed + month.household_bytes + month.margin_bytes <= month.cap_bytes
}

pub spec fn can_wait_spec(
  transfer: Transfer,
  connection: Connection,
  budget: Budget,
  now: Int,
) -> Bool {
  order = transfer.order
  speed = min(order.bytes_per_second else max_speed, connection.transfer_speed())
  seconds = transfer.left_to_plan(now).ceil_div(speed)
  budget.outlook.can_wait_spec(seconds, order.deadline, order.can_pause)
}

// If the transfer can wait, then its slots that aren't fixed have no metered bytes in either month.
pub spec fn waits_if_it_can(
  transfer: Transfer,
  line: Connection,
  budget: Budget,
  now: Int,
) -> Bool {
  not can_wait_spec(transfer, line, budget, now) or every month in budget.months {
    transfer.changeable(now).sum(slot => slot.cost(month.metered)) == 0
  }
}

// How one change may alter a stored transfer. It gains no slot at short notice, and loses no fixed
// one unless it's canceled or counted in full, or is forgotten long after its slots have ended.
pub spec fn keeps_promises(before: Transfer?, after: Transfer?, now: Second) -> Bool {
  match (before, after) {
    (none, none) => true
    (none, some(added)) => added.fixed(now).is_empty()
    (some(forgotten), none) => forgotten.slots.all(slot => slot.span.end < now - 35 * day)
    (some(was), some(transfer)) => {
      is_counted_in_full = transfer.progress.sent_bytes == transfer.order.bytes
      is_cut_off = (transfer.standing == :canceled(now) or is_counted_in_full)
        and transfer.slots == was.slots.filter_map(slot => slot.until(now))
      transfer.order == was.order and (transfer.fixed(now) == was.fixed(now) or is_cut_off)
    }
  }
}
