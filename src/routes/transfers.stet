// The routes by which scripts declare transfers, get their slots and say what they've sent.
import error
import json { Json }
import server/http { Created, Reply, Request, Response }
import server/verbs { Verbs }
import ../access
import ../calendar { Calendar }
import ../idempotency { KeyHash }
import ../state { State, database, read_now, save_reply_time }
import ../transfer { Name, Order, Priority, Transfer }
import ../units { ByteCount, Second, Speed, TransferSize }
import ../views { TransferView, transfer_view }

// Every change plans all of the open transfers again, and reads all of the stored ones.
const max_open = 200
const max_stored = 10_000

pub fn add_routes(edit router: http.Router<Text>) {
  router.write("POST /transfers", add)
  router.write("GET /transfers", list)
  router.write("GET /transfers/:id", show)
  router.write("POST /transfers/:id/cancel", cancel)
  router.write("POST /transfers/:id/progress", count)
}

data NewTransfer is Json {
  name: Name,
  bytes: TransferSize,
  deadline: Moment,
  priority: Priority = 5,
  can_pause: Bool,
  reports_progress: Bool = false,
  bytes_per_second: Speed? = none,
}

fn NewTransfer.order(self) -> Order {
  NewTransfer { name, bytes, priority, can_pause, reports_progress, bytes_per_second, .. } = self
  deadline = error.check_field("deadline", Second.of(@deadline.seconds()), "is out of range")
  Order { name, bytes, deadline, priority, can_pause, reports_progress, bytes_per_second }
}

fn add(by: access.Script, request: Request, new: NewTransfer) -> Response {
  key = idempotency.key_of(request, by.caller.id)

  // A repeat shows slots, so its time has to be saved. But its change is rolled back, or isn't run
  // if the library has the first reply, so that time can't be `tx.now`.
  reply_clock = Clock.now()
  response = database.write(request, by.caller, (state, tx) => {
    now = state.planning_time(tx.now)
    order = new.order()
    if idempotency.recall(state.used_keys, key, now) is some(id) {
      tx.rollback()  // so that the library doesn't keep the key for another day from now
      answer_repeat(state, id, order, state.planning_time(reply_clock))
    } else {
      check_order(state, order, now)
      add_new(edit state, tx.new_id(), order, key, now)
    }
  })

  save_reply_time(request, reply_clock)
  response
}

fn add_new(edit state: State, id: Str, take order: Order, key: KeyHash?, now: Second) -> Response {
  idempotency.remember(edit state.used_keys, key, id, now)
  state.add_transfer(id, order)
  state.replan(now)
  Created(view_of(state, id, now)).respond()
}

fn answer_repeat(state: State, id: Str, order: Order, now: Second) -> Response {
  if state.transfers.get(id)?.order != order {
    fail error.conflict("this key was already used for a different request", code: "key_reused")
  }

  Created(view_of(state, id, now)).respond()
}

fn check_order(state: State, order: Order, now: Second) {
  if order.deadline <= now {
    fail error.with_field(error.bad_request("has passed"), "deadline")
  }

  if state.transfers.size() >= max_stored {
    fail error.conflict("{max_stored} transfers are stored already", code: "too_many_stored")
  }

  if state.transfers.all().values().count(transfer => transfer.is_open(now)) >= max_open {
    fail error.conflict("{max_open} transfers are open already", code: "too_many_open")
  }
}

type PageSize = Int where 1 <= it <= 200
data Wanted is http.Query { cursor: Text = "", limit: PageSize = 50 }
data Page is Json { transfers: List<TransferView>, next: Text? }

fn list(_: access.Script, request: Request, wanted: Wanted) -> Page {
  read_now(request, (state, now) => {
    calendar = Calendar(state.required_connection())
    page = state.transfers.all().reversed().page(wanted.cursor, wanted.limit, (id, transfer) => {
      some(transfer_view(id, transfer, calendar, now))
    })

    Page { transfers: page.items, next: page.next }
  })
}

fn show(_: access.Script, request: Request, id: Str) -> TransferView {
  read_now(request, (state, now) => view_of(state, id, now))
}

fn cancel(by: access.Script, request: Request, id: Str) -> Response {
  database.write(request, by.caller, (state, tx) => {
    now = state.planning_time(tx.now)
    if not state.cancel_transfer(id, now) { fail error.not_found() }
    state.replan(now)
    http.json_of(200, view_of(state, id, now))
  })
}

data Count is Json { sent_bytes: ByteCount }

fn count(by: access.Script, request: Request, id: Str, body: Count) -> Response {
  database.write(request, by.caller, (state, tx) => {
    now = state.planning_time(tx.now)
    transfer = error.found(state.transfers.get(id))
    check_count(transfer, body.sent_bytes, now)
    if transfer.status(now) is not :done { state.count_progress(id, body.sent_bytes, now) }
    state.replan(now)
    http.json_of(200, view_of(state, id, now))
  })
}

fn check_count(transfer: Transfer, sent_bytes: ByteCount, now: Second) {
  if sent_bytes > transfer.order.bytes {
    fail error.with_field(error.bad_request("can't be more than the transfer's size"), "sent_bytes")
  }

  if not transfer.order.reports_progress {
    fail error.conflict("this transfer was declared without reports_progress", code: "not_tracked")
  }

  status = transfer.status(now)
  if status is :canceled or (status is :done and sent_bytes < transfer.order.bytes) {
    fail error.conflict("this transfer is done or canceled", code: "transfer_over")
  }
}

fn view_of(state: State, id: Str, now: Second) -> TransferView {
  transfer = error.found(state.transfers.get(id))
  transfer_view(id, transfer, Calendar(state.required_connection()), now)
}
