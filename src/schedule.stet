// Brings the budget, the transfers and the planner together.
import ./board { Allowance, Board, Terms }
import ./budget { Budget, Month }
import ./connection { Connection }
import ./planner { Request }
import ./slot { Slot }
import ./span { Span }
import ./transfer { Transfer, changeable_from }
import ./units { Second }

// Gives each open transfer its slots, or the reason that it has to wait. Between transfers that are
// otherwise equal, the one that's earlier in the list comes first.
pub fn reschedule(edit transfers: [Transfer], connection: Connection, budget: Budget, now: Second) {
  fixed = transfers.flat_map(transfer => transfer.fixed_slots(now))
  var requests = List<Request>()
  for id, transfer in transfers {
    if transfer.request(id, now) is some(request) { requests.push(request) }
  }

  board = draw_up(connection, budget, fixed, requests, now)

  // allow(slow-guard): it walks a transfer's slots once more, and catches a grant that's misrouted.
  for grant in board.grants { transfers[grant.job.id].accept(grant, now) }
  for request in requests {
    if not board.has(request.job) {
      transfers[request.job.id].put_off(planner.obstacle(board, request.job), now)
    }
  }
}

// Plans the requests in the time and the bytes that the household and the fixed slots leave.
fn draw_up(
  connection: Connection,
  budget: Budget,
  fixed: [Slot],
  requests: [Request],
  now: Second,
) -> Board {
  // No new slot runs during a fixed one. Board itself keeps the new ones apart.
  claim every time: Int {
    if fixed.any(slot => slot.span.has(time)) { result.slots_at(time) <= 0 }
  }

  // Nothing new begins without a minute's notice.
  claim every time: Int {
    if time < now + 60 { result.slots_at(time) <= 0 }
  }

  // Each slot leaves the household its share of the speed.
  claim every grant in result.grants {
    every slot in grant.slots {
      slot.speed + connection.household_bytes_per_second <= connection.line_bytes_per_second
    }
  }

  // If a month grants any metered bytes, all that it's committed to still fits under the cap.
  claim every index in 0..2 { keeps_reserve(budget.months[index], fixed, result) }

  start = max(changeable_from(now), fixed.map(slot => slot.span.end).max() else now)
  open = Span { start, end: max(start, budget.months[1].span.end) }
  allowances = [allowance(budget.months[0], fixed), allowance(budget.months[1], fixed)]
  terms = Terms(open, budget.months[0].span.end, connection.transfer_speed(), allowances)
  planner.plan(terms, requests)
}

fn allowance(month: Month, fixed: [Slot]) -> Allowance {
  Allowance { metered: month.metered, bytes: max(month.bytes_left_after(fixed), 0) }
}

spec fn keeps_reserve(month: Month, fixed: [Slot], board: Board) -> Bool {
  granted = board.cost(month.metered)
  committed = month.used_bytes + fixed.sum(slot => slot.cost(month.unreported))
  reserve = month.household_bytes + month.margin_bytes
  granted <= 0 or committed + granted + reserve <= month.cap_bytes
}
