// The rules that a saved plan has to keep. They look only at the stored slots, and not at how the
// planner found them, so they also cover the code between the planner and the store.
import ./budget { Budget }
import ./connection { Connection }
import ./rules { are_apart, leave_reserve, leave_speed }
import ./slot { Slot, running_at, total_metered_bytes }
import ./transfer { Transfer }
import ./units { Second, minute }

part proofs/audit

// A slot is fixed if it starts in the next minute on the clock, or before that. This doesn't call
// `Transfer.fixed_slots`, so that a slip there can't hide itself.
fn is_fixed(slot: Slot, now: Second) -> Bool {
  claim result == slot.is_fixed(now)

  slot.span.start.floor_div(minute) <= now.floor_div(minute) + 1
}

pub fn fits_line(slots: [Slot], connection: Connection, now: Second) -> Bool {
  spec coming = slots.filter(slot => slot.span.end > now)
  claim result == (are_apart(coming) and leave_speed(slots, connection, now))

  sorted = slots.filter(slot => slot.span.end > now).sorted_by(slot => slot.span.start)
  proof apart_if_neighbors_are(sorted)
  prove every time: Int { running_at(sorted, time) == running_at(coming, time) }
  prove are_apart(sorted) == are_apart(coming)
  prove leave_speed(sorted, connection, now) == leave_speed(slots, connection, now)
  var free_from = Int.min_value()
  for done, slot in sorted {
    invariant take_turns(sorted[..done]) and leave_speed(sorted[..done], connection, now)
    invariant free_from == if done == 0 { Int.min_value() } else { sorted[done - 1].span.end }

    if slot.span.start < free_from or slot.speed > connection.transfer_speed() { return false }
    free_from = slot.span.end
  }

  true
}

// The household may overrun after a slot has begun, so only the slots that could still be taken
// back are to blame for a month that's short.
pub fn keeps_reserve(slots: [Slot], budget: Budget, now: Second) -> Bool {
  claim result == budget.months.all(month => leave_reserve(slots, month, now))

  changeable = slots.filter(slot => not is_fixed(slot, now))
  budget.months.all(month => {
    total_metered_bytes(changeable, month.metered) == 0 or month.bytes_left_after(slots) >= 0
  })
}

// Even a transfer that's cut off keeps what it may have sent, since that counts against the cap.
pub fn keeps_fixed_slots(before: Transfer?, after: Transfer?, now: Second) -> Bool {
  was = before else return true
  transfer = after else return not was.is_open(now)
  if transfer.standing is :canceled(_) | :confirmed(_) {
    return transfer.slots == was.slots.filter_map(slot => slot.until(now))
  }

  transfer.slots.filter(slot => is_fixed(slot, now))
    == was.slots.filter(slot => is_fixed(slot, now))
}
