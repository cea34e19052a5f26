// The route that shows the owner what will run, and what has to wait.
import format
import json { Json }
import time { Timestamp }
import server/http { Request }
import server/verbs { Verbs }
import ../access
import ../calendar { Calendar }
import ../state { State, read_now }
import ../transfer { Order }
import ../units { Second, timestamp }
import ../views { SlotView, TransferView, slot_view, transfer_view }

pub fn add_routes(edit router: http.Router<Text>) { router.write("GET /plan", show) }

data PlannedSlot { id: Text, name: Text, slot: format.Flat<SlotView> }
data Deferred { id: Text, name: Text, bytes: Int, deferred_bytes: Int, ends: Timestamp }

data PlanView is Json {
  month_ends: Timestamp,
  slots: List<PlannedSlot>,     // those that haven't ended, in order
  next_month: List<Deferred>,   // accepted, but not finished this month
  waiting: List<TransferView>,  // with no room in either month
  missed: List<TransferView>,
  unconfirmed: List<TransferView>,
}

fn show(_: access.Owner, request: Request) -> PlanView {
  read_now(request, (state, now) => plan_view(state, now))
}

fn plan_view(state: State, now: Second) -> PlanView {
  calendar = Calendar(state.required_connection())
  month_end = calendar.span_of(calendar.month_of(calendar.date_at(now))).end
  var plan = PlanView {
    month_ends: timestamp(month_end),
    slots: [],
    next_month: [],
    waiting: [],
    missed: [],
    unconfirmed: [],
  }

  for (id, transfer) in state.transfers.all().to_list() {
    Order { name, bytes, .. } = transfer.order
    for slot in transfer.slots.filter(slot => slot.span.end > now) {
      plan.slots.push(PlannedSlot { id, name, slot: format.Flat(slot_view(slot, calendar)) })
    }

    match transfer.status(now) {
      :accepted => if transfer.last_slot_end() > month_end {
        deferred_bytes =
          transfer.slots.sum(slot => slot.bytes - (slot.until(month_end)?.bytes else 0))
        ends = timestamp(transfer.last_slot_end())
        plan.next_month.push(Deferred { id, name, bytes, deferred_bytes, ends })
      }
      :waiting => plan.waiting.push(transfer_view(id, transfer, calendar, now))
      :missed => plan.missed.push(transfer_view(id, transfer, calendar, now))
      :unconfirmed => plan.unconfirmed.push(transfer_view(id, transfer, calendar, now))
      :done | :canceled => {}
    }
  }

  plan.slots.sort_by(planned => planned.slot.value.from)
  plan
}
