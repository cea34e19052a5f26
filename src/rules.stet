// Rules 1 and 2 of NOTES.md, as claims state them. audit.stet tests the same before each save.
import ./budget { Month }
import ./connection { Connection }
import ./slot { Slot, running_at }

pub spec fn are_apart(slots: [Slot]) -> Bool {
  every time: Int { running_at(slots, time) <= 1 }
}

// Each slot that hasn't ended leaves the household its share of the line's speed.
pub spec fn leave_speed(slots: [Slot], connection: Connection, now: Int) -> Bool {
  every slot in slots {
    slot.span.end <= now
      or slot.speed + connection.household_bytes_per_second <= connection.line_bytes_per_second
  }
}

// If a slot that could still be taken back has any of the month's metered bytes, then the usage,
// all the slots and the reserve fit under the cap together.
pub spec fn leave_reserve(slots: [Slot], month: Month, now: Int) -> Bool {
  changeable = slots.filter(slot => not slot.is_fixed(now)).sum(slot => slot.cost(month.metered))
  committed = month.used_bytes + slots.sum(slot => slot.cost(month.unreported))
  changeable == 0 or committed + month.household_bytes + month.margin_bytes <= month.cap_bytes
}
