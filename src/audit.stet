// The rules that a saved plan has to keep. They look only at the stored slots, and not at how the
// planner found them, so they also cover the code between the planner and the store.
import ./budget { Budget }
import ./connection { Connection }
import ./slot { Slot, total_metered_bytes }
import ./transfer { Transfer }
import ./units { Second, minute }

// A slot is fixed if it starts in the next minute on the clock, or before that. This doesn't call
// `Transfer.fixed_slots`, so that a slip there can't hide itself.
pub fn is_fixed(slot: Slot, now: Second) -> Bool {
  slot.span.start.floor_div(minute) <= now.floor_div(minute) + 1
}

pub fn fits_line(slots: [Slot], connection: Connection, now: Second) -> Bool {
  var free_from = Int.min_value()
  for slot in slots.filter(slot => slot.span.end > now).sorted_by(slot => slot.span.start) {
    if slot.span.start < free_from or slot.speed > connection.transfer_speed() { return false }
    free_from = slot.span.end
  }

  true
}

// The household may overrun after a slot has begun, so only the slots that could still be taken
// back are to blame for a month that's short.
pub fn keeps_reserve(slots: [Slot], budget: Budget, now: Second) -> Bool {
  changeable = slots.filter(slot => not is_fixed(slot, now))
  budget.months.all(month => {
    total_metered_bytes(changeable, month.metered) == 0 or month.bytes_left_after(slots) >= 0
  })
}

// Even a transfer that's canceled keeps what it may have sent, since that counts against the cap.
pub fn keeps_fixed_slots(before: Transfer?, after: Transfer?, now: Second) -> Bool {
  was = before else return true
  transfer = after else return not was.is_open(now)
  if transfer.standing is :canceled(_) {
    return transfer.slots == was.slots.filter_map(slot => slot.until(now))
  }

  transfer.slots.filter(slot => is_fixed(slot, now))
    == was.slots.filter(slot => is_fixed(slot, now))
}
