part of state

// Routes edit the table by its keys, and the planner takes it as a list. These two go between them.
proof fn ready_as_a_list(table: Transfers, connection: Connection, now: Int) {
  spec is_ready = can_be_planned(table, connection, now)
  claim if is_ready {
    every transfer in listed(table) { transfer.is_possible_at(now) }
  }

  claim if is_ready { are_apart(fixed_of(listed(table), now)) }
  claim if is_ready { leave_speed(fixed_of(listed(table), now), connection, now) }

  apart_by_rows(table, listed(table))
  fixed_ones_are_among_all(listed(table), now)
  prove every i, transfer in listed(table) { table.row(table.entries()[i].0) == transfer }
  prove if is_ready {
    every transfer in listed(table) { leave_speed(transfer.fixed(now), connection, now) }
  }
}

proof fn sound_as_a_list(table: Transfers, connection: Connection, now: Int) {
  spec slots = slots_of(listed(table))
  claim if are_apart(slots)
      and leave_speed(slots, connection, now)
      and listed(table).all(transfer => transfer.is_possible_at(now)) {
    is_sound(table, connection, now)
  }

  apart_by_rows(table, listed(table))

  prove if leave_speed(slots, connection, now) {
    every transfer in listed(table) { leave_speed(transfer.slots, connection, now) }
  }
}

proof fn valid_as_a_list(table: Transfers, connection: Connection, now: Int) {
  require is_sound(table, connection, now)
  claim are_apart(slots_of(listed(table))) and leave_speed(slots_of(listed(table)), connection, now)

  apart_by_rows(table, listed(table))
}

// The table's slots are apart just if each transfer's are, and no two transfers share a second.
proof fn apart_by_rows(table: Transfers, transfers: [Transfer]) {
  require transfers == listed(table)
  claim are_apart(slots_of(transfers)) == rows_are_apart(table)

  entries = table.entries()
  prove every time: Int {
    (running_at(slots_of(transfers), time) <= 1) == one_at_most(transfers, time)
  } by {
    apart_by_pairs(transfers, time)
  }

  prove every i in 0..transfers.size { table.row(entries[i].0) == transfers[i] }
}

spec fn one_at_most(transfers: [Transfer], time: Int) -> Bool {
  every j in 0..transfers.size {
    running_at(transfers[j].slots, time) <= 1 and every i in 0..j {
      running_at(transfers[i].slots, time) + running_at(transfers[j].slots, time) <= 1
    }
  }
}

proof fn apart_by_pairs(transfers: [Transfer], time: Int) {
  claim (running_at(slots_of(transfers), time) <= 1) == one_at_most(transfers, time)
  claim (running_at(slots_of(transfers), time) == 0)
    == every transfer in transfers { running_at(transfer.slots, time) == 0 }

  if transfers.last() is some(last) {
    earlier = transfers[..transfers.size - 1]
    apart_by_pairs(earlier, time)
  }
}

proof fn fixed_ones_are_among_all(transfers: [Transfer], now: Int) {
  claim fixed_of(transfers, now) == slots_of(transfers).filter(slot => slot.is_fixed(now))
  claim if are_apart(slots_of(transfers)) { are_apart(fixed_of(transfers, now)) }

  if transfers.size > 0 {
    fixed_ones_are_among_all(transfers[..transfers.size - 1], now)
  }
}

proof fn fixed_speeds_by_rows(table: Transfers, connection: Connection, now: Int) {
  require leave_speed(fixed_of(listed(table), now), connection, now)
  claim every id: Text {
    if table.row(id) is some(transfer) { leave_speed(transfer.fixed(now), connection, now) }
  }

  prove every id: Text {
    if table.row(id) is some(transfer) { listed(table).has(transfer) }
  }
}

proof fn stays_sound(table: Transfers, connection: Connection?, now: Int, later: Int) {
  require now <= later
  claim if is_sound(table, connection, now) { is_sound(table, connection, later) }

  prove every transfer: Transfer {
    if transfer.is_possible_at(now) { transfer.is_possible_at(later) }
  } by {
    stays_possible(transfer, now, later)
  }
}
