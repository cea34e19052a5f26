// Brings the budget, the transfers and the planner together.
import ./board { Allowance, Board, Grant, Terms, are_free }
import ./budget { Budget, Month }
import ./connection { Connection }
import ./explaining { obstacle }
import ./planner { Request }
import ./rules { are_apart, can_wait_spec, leave_reserve, leave_speed, waits_if_it_can }
import ./slot { Slot, running_at }
import ./span { Span }
import ./transfer { Transfer, changeable_from, slots_of }
import ./units { Second }

part proofs/schedule

// Gives each open transfer its slots, or the reason that it has to wait. Between transfers that are
// otherwise equal, the one that's earlier in the list comes first.
pub fn reschedule(edit transfers: [Transfer], connection: Connection, budget: Budget, now: Second) {
  claim transfers.size == old transfers.size
  claim every id, transfer in transfers { is_replanned((old transfers)[id], transfer, now) }
  claim fixed_of(transfers, now) == fixed_of(old transfers, now)

  // Rules 1 and 2 hold of the slots that the transfers end up with, unless fixed ones break rule 1.
  spec none_lingers = every transfer in old transfers { transfer.is_possible_at(now) }
  spec kept = fixed_of(old transfers, now)
  claim if none_lingers and are_apart(kept) { are_apart(slots_of(transfers)) }
  claim if none_lingers and leave_speed(kept, connection, now) {
    leave_speed(slots_of(transfers), connection, now)
  }

  claim if none_lingers {
    every month in budget.months { leave_reserve(slots_of(transfers), month, now) }
  }

  // So does rule 5, for the transfers that can wait.
  claim if none_lingers {
    every transfer in transfers { waits_if_it_can(transfer, connection, budget, now) }
  }

  fixed = fixed_slots_of(transfers, now)
  requests = requests_of(transfers, now)
  board = draw_up(connection, budget, fixed, requests, now)
  hand_out(edit transfers, requests, board, now)
  proof same_ones_are_fixed(old transfers, transfers, now)

  prove if none_lingers and are_apart(kept) { are_apart(slots_of(transfers)) } by {
    stay_apart(transfers, board, now)
  }

  prove if none_lingers and leave_speed(kept, connection, now) {
    leave_speed(slots_of(transfers), connection, now)
  } by {
    stay_slow_enough(transfers, board, connection, now)
  }

  prove every month in budget.months {
    if none_lingers { leave_reserve(slots_of(transfers), month, now) }
  } by {
    stay_out_of_reserve(transfers, board, month, now)
  }

  prove every id, transfer in transfers {
    if none_lingers { waits_if_it_can(transfer, connection, budget, now) }
  } by {
    stay_in_free_hours(transfer, id, board, connection, budget, now)
  }
}

pub spec fn fixed_of(transfers: [Transfer], now: Int) -> [Slot] {
  transfers.flat_map(transfer => transfer.fixed(now))
}

pub fn fixed_slots_of(transfers: [Transfer], now: Second) -> List<Slot> {
  claim result == fixed_of(transfers, now)

  transfers.flat_map(transfer => transfer.fixed_slots(now))
}

// Planning leaves a transfer's order, progress and fixed slots alone, and neither stops nor revives
// it.
pub spec fn is_replanned(before: Transfer, after: Transfer, now: Int) -> Bool {
  after.order == before.order
    and after.progress == before.progress
    and after.fixed(now) == before.fixed(now)
    and if before.is_stopped() { after == before } else { not after.is_stopped() }
}

// Any slots that the transfer has beyond its fixed ones are those that the board grants it.
spec fn follows(transfer: Transfer, id: Int, board: Board, now: Int) -> Bool {
  transfer.changeable(now).is_empty() or any grant in board.grants {
    grant.job.id == id
      and transfer.needs(grant.job, now)
      and grant.slots == transfer.changeable(now)
  }
}

fn requests_of(transfers: [Transfer], now: Second) -> List<Request> {
  claim every request in result {
    request.job.id < transfers.size and not transfers[request.job.id].is_stopped()
  }

  claim every id, transfer in transfers {
    if transfer.is_possible_at(now) and not transfer.changeable(now).is_empty() {
      result.any(request => request.job.id == id)
    }
  }

  var requests = List<Request>()
  for id, transfer in transfers {
    if transfer.request(id, now) is some(request) { requests.push(request) }
  }

  requests
}

// Accepts the transfers that the board has slots for, and puts off the others that asked.
fn hand_out(edit transfers: [Transfer], requests: [Request], board: Board, now: Second) {
  proved require every request in requests {
    request.job.id < transfers.size and not transfers[request.job.id].is_stopped()
  }

  proved require every grant in board.grants { grant.slots.all(slot => not slot.is_fixed(now)) }
  claim transfers.size == old transfers.size
  claim every id, transfer in transfers { is_replanned((old transfers)[id], transfer, now) }
  claim every id, transfer in transfers {
    if (old transfers)[id].changeable(now).is_empty()
        or requests.any(request => request.job.id == id) {
      follows(transfer, id, board, now)
    }
  }

  for done, grant in board.grants {
    invariant every id, transfer in transfers {
      if (old transfers)[id].changeable(now).is_empty()
          or board.grants[..done].any(other => other.job.id == id) {
        follows(transfer, id, board, now)
      }
    }

    // allow(slow-guard): it walks a transfer's slots once more, and catches a misrouted grant.
    transfers[grant.job.id].accept(grant, now)
  }

  for done, request in requests {
    invariant every id, transfer in transfers {
      if (old transfers)[id].changeable(now).is_empty()
          or board.grants.any(grant => grant.job.id == id)
          or requests[..done].any(other => other.job.id == id) {
        follows(transfer, id, board, now)
      }
    }

    if not board.has(request.job) {
      transfers[request.job.id].put_off(obstacle(board, request.job), now)
    }
  }
}

// Plans the requests in the time and the bytes that the household and the fixed slots leave.
fn draw_up(
  connection: Connection,
  budget: Budget,
  fixed: [Slot],
  requests: [Request],
  now: Second,
) -> Board {
  // No new slot runs during a fixed one. Board itself keeps the new ones apart.
  claim every time: Int {
    if fixed.any(slot => slot.span.has(time)) { result.slots_at(time) <= 0 }
  }

  // Nothing new begins without a minute's notice.
  claim every time: Int {
    if time < now + 60 { result.slots_at(time) <= 0 }
  }

  claim every grant in result.grants { grant.slots.all(slot => not slot.is_fixed(now)) }

  // Each slot leaves the household its share of the speed.
  claim every grant in result.grants {
    every slot in grant.slots {
      slot.speed + connection.household_bytes_per_second <= connection.line_bytes_per_second
    }
  }

  // If a month grants any metered bytes, all that it's committed to still fits under the cap.
  claim every index in 0..2 { grants_fit_under_cap(budget.months[index], fixed, result) }

  claim are_drawn_from(result.terms, connection, budget)

  start = max(changeable_from(now), fixed.map(slot => slot.span.end).max() else now)
  open = Span { start, end: max(start, budget.months[1].span.end) }
  allowances = [allowance(budget.months[0], fixed), allowance(budget.months[1], fixed)]
  terms =
    Terms(open, budget.months[0].span.end, connection.transfer_speed(), allowances, budget.outlook)
  board = planner.plan(terms, requests)
  proof grants_start_in_open_time(board)
  board
}

fn allowance(month: Month, fixed: [Slot]) -> Allowance {
  Allowance { metered: month.metered, bytes: max(month.bytes_left_after(fixed), 0) }
}

spec fn are_drawn_from(terms: Terms, connection: Connection, budget: Budget) -> Bool {
  terms.speed == connection.transfer_speed()
    and identical(terms.outlook, budget.outlook)
    and every index in 0..2 {
      identical(terms.allowances[index].metered, budget.months[index].metered)
    }
}

spec fn grants_fit_under_cap(month: Month, fixed: [Slot], board: Board) -> Bool {
  granted = board.cost(month.metered)
  committed = month.used_bytes + fixed.sum(slot => slot.cost(month.unreported))
  reserve = month.household_bytes + month.margin_bytes
  granted <= 0 or committed + granted + reserve <= month.cap_bytes
}
