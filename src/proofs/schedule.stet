part of schedule

// Each grant goes to one transfer at most, so by any measure the transfers' slots come to no more
// than the fixed ones and the board's.
proof fn slots_add_up(transfers: [Transfer], board: Board, now: Int, measure: fn(Slot) -> Int) {
  require every slot: Slot { measure(slot) >= 0 }
  require every id, transfer in transfers { follows(transfer, id, board, now) }

  spec changeable = slots_of(transfers).filter(slot => not slot.is_fixed(now)).sum(measure)
  spec theirs = board.grants.filter(grant => grant.job.id < transfers.size)
  claim slots_of(transfers).sum(measure) == fixed_of(transfers, now).sum(measure) + changeable
  claim changeable <= theirs.sum(grant => grant.slots.sum(measure))
  claim changeable <= board.grants.sum(grant => grant.slots.sum(measure))

  id = transfers.size - 1
  prove every grant in board.grants { grant.slots.sum(measure) >= 0 }
  one_more_id(board.grants, transfers.size, grant => grant.slots.sum(measure))
  if transfers.last() is some(last) {
    slots_add_up(transfers[..id], board, now, measure)
    prove slots_of(transfers) == slots_of(transfers[..id]) + last.slots
    prove fixed_of(transfers, now) == fixed_of(transfers[..id], now) + last.fixed(now)
    filter_sum(last.slots, slot => slot.is_fixed(now), measure)
  }
}

// The grants of the first `count` ids include the last id's, as well as those of the ids before it.
proof fn one_more_id(grants: [Grant], count: Int, weight: fn(Grant) -> Int) {
  require every grant in grants { weight(grant) >= 0 }

  spec before = grants.filter(grant => grant.job.id < count - 1).sum(weight)
  spec after = grants.filter(grant => grant.job.id < count).sum(weight)
  claim 0 <= before <= after <= grants.sum(weight)
  claim every grant in grants {
    if grant.job.id == count - 1 { before + weight(grant) <= after }
  }

  if grants.size > 0 { one_more_id(grants[..grants.size - 1], count, weight) }
}

proof fn grants_start_in_open_time(board: Board) {
  claim every grant in board.grants {
    every slot in grant.slots { slot.span.start >= board.terms.open.start }
  }

  prove every grant in board.grants {
    every slot in grant.slots { board.slots_at(slot.span.start) >= 1 }
  }
}

proof fn stay_apart(transfers: [Transfer], board: Board, now: Int) {
  require every id, transfer in transfers { follows(transfer, id, board, now) }
  require are_apart(fixed_of(transfers, now))
  require every time: Int {
    if fixed_of(transfers, now).any(slot => slot.span.has(time)) { board.slots_at(time) <= 0 }
  }

  claim are_apart(slots_of(transfers))

  prove every time: Int { running_at(slots_of(transfers), time) <= 1 } by {
    slots_add_up(transfers, board, now, slot => Int(slot.span.has(time)))

    // By that measure, the board's slots add up to how many are running at this second.
    prove board.grants.sum(grant => grant.slots.sum(slot => Int(slot.span.has(time))))
      == board.slots_at(time)

    // A second is in one slot of the board's at most, and in none if a fixed slot has it.
    prove running_at(fixed_of(transfers, now), time) + board.slots_at(time) <= 1

    // And the transfers have no other slots.
    prove running_at(slots_of(transfers), time)
      <= running_at(fixed_of(transfers, now), time) + board.slots_at(time)
  }
}

proof fn stay_out_of_reserve(transfers: [Transfer], board: Board, month: Month, now: Int) {
  require every id, transfer in transfers { follows(transfer, id, board, now) }
  require grants_fit_under_cap(month, fixed_of(transfers, now), board)
  claim leave_reserve(slots_of(transfers), month, now)

  changeable = slots_of(transfers).filter(slot => not slot.is_fixed(now))
  slots_add_up(transfers, board, now, slot => slot.cost(month.metered))
  slots_add_up(transfers, board, now, slot => slot.cost(month.unreported))
  prove every slot in changeable { slot.cost(month.unreported) <= slot.cost(month.metered) } by {
    prove month.unreported.seconds_in(slot.span) <= month.metered.seconds_in(slot.span)
  }

  sum_le(changeable, slot => slot.cost(month.unreported), slot => slot.cost(month.metered))
}

proof fn stay_slow_enough(transfers: [Transfer], board: Board, connection: Connection, now: Int) {
  require every id, transfer in transfers { follows(transfer, id, board, now) }
  require leave_speed(fixed_of(transfers, now), connection, now)
  require every grant in board.grants { leave_speed(grant.slots, connection, now) }
  claim leave_speed(slots_of(transfers), connection, now)
}

proof fn stay_in_free_hours(
  transfer: Transfer,
  id: Int,
  board: Board,
  connection: Connection,
  budget: Budget,
  now: Int,
) {
  require follows(transfer, id, board, now), are_drawn_from(board.terms, connection, budget)
  claim waits_if_it_can(transfer, connection, budget, now)

  prove every grant in board.grants {
    if transfer.needs(grant.job, now) and grant.slots == transfer.changeable(now) {
      waits_if_it_can(transfer, connection, budget, now)
    }
  } by {
    prove can_wait_spec(transfer, connection, budget, now) == board.terms.can_wait_spec(grant.job)
    prove every index in 0..2 {
      if are_free(grant.slots, board.terms) {
        grant.slots.sum(slot => slot.cost(budget.months[index].metered)) == 0
      }
    }
  }
}

proof fn same_ones_are_fixed(before: [Transfer], after: [Transfer], now: Int) {
  require before.size == after.size
  require every id, transfer in after { transfer.fixed(now) == before[id].fixed(now) }
  claim fixed_of(after, now) == fixed_of(before, now)

  if after.size > 0 {
    same_ones_are_fixed(before[..after.size - 1], after[..after.size - 1], now)
  }
}
