// What's true of the stored data between changes. `State.rules` proves it for every route and job.
part of state

pub spec fn State.is_valid(self) -> Bool {
  is_sound(@transfers, @connection, @planned_at)
    and are_filed_apart(@reports)
    and @replied_at <= @planned_at + 72 * hour
}

// Each report is stored under its start, and ends before any later one starts.
pub spec fn are_filed_apart(reports: Reports) -> Bool {
  every start: Int {
    if reports.row(start) is some(report) {
      report.span.start == start and every later: Int {
        if start < later < report.span.end { reports.row(later) is none }
      }
    }
  }
}

// No two slots overlap, none is too fast, and no stopped transfer has time left on the line.
pub spec fn is_sound(transfers: Transfers, connection: Connection?, now: Int) -> Bool {
  claim if result { can_be_planned(transfers, connection, now) }

  rows_are_apart(transfers) and every id: Text {
    if transfers.row(id) is some(transfer) {
      transfer.is_possible_at(now)
        and (connection is not some(line) or leave_speed(transfer.slots, line, now))
    }
  }
}

// The same, except that slots which can still be changed may be too fast.
pub spec fn can_be_planned(transfers: Transfers, connection: Connection?, now: Int) -> Bool {
  rows_are_apart(transfers) and every id: Text {
    if transfers.row(id) is some(transfer) {
      transfer.is_possible_at(now)
        and (connection is not some(line) or leave_speed(transfer.fixed(now), line, now))
    }
  }
}

spec fn listed(transfers: Transfers) -> [Transfer] { transfers.entries().map(entry => entry.1) }

spec fn rows_are_apart(transfers: Transfers) -> Bool {
  every id: Text {
    if transfers.row(id) is some(transfer) {
      are_apart(transfer.slots) and every other_id: Text {
        if other_id != id and transfers.row(other_id) is some(other) {
          every time: Int {
            running_at(transfer.slots, time) + running_at(other.slots, time) <= 1
          }
        }
      }
    }
  }
}

// So `Budget.new`, which needs its reports in order, accounts for all those that are stored.
pub proof fn stored_reports_are_in_order(state: State) {
  require state.is_valid()
  claim are_in_order(state.reports.all().values())

  entries = state.reports.entries()
  prove every entry in entries {
    state.reports.row(entry.0) == entry.1 and entry.1.span.start == entry.0
  }

  prove every j in 0..entries.size {
    every i in 0..j { entries[i].0 < entries[j].0 }
  }

  prove every j in 0..entries.size {
    every i in 0..j { entries[i].1.span.end <= entries[j].0 }
  }

  prove state.reports.all().values() == entries.map(entry => entry.1)
}

// Rule 1, as the household sees it: whatever the scripts send, its share of the speed is left.
pub proof fn household_keeps_its_speed(state: State, connection: Connection, time: Int) {
  require state.is_valid(), state.connection == connection, time >= state.planned_at

  spec running = slots_of(listed(state.transfers)).filter(slot => slot.span.has(time))
  claim running.sum(slot => slot.speed) + connection.household_bytes_per_second
    <= connection.line_bytes_per_second

  valid_as_a_list(state.transfers, connection, state.planned_at)
}

pub proof fn new_state_is_valid() { claim State {}.is_valid() }
