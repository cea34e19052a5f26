// Each test breaks a rule in `State.rules` on purpose, so that it's noticed if one is weakened.
import ./samples { hourly, march, sample_connection }
import ./transfer { Order }

pub fn sample_state(planned_at: Second) -> State {
  State { connection: sample_connection(), planned_at }
}

// Returns a state that has one transfer, with a daytime slot from 09:02 to 09:52.
fn planned(reports_progress: Bool = false) -> State {
  var state = sample_state(march(1, 9))
  order = Order { name: "a", bytes: 30_000, deadline: march(1, 12), priority: 5, can_pause: true }
  state.transfers.insert("a", Transfer(Order { ..order, reports_progress }))
  state.replan(march(1, 9))
  state
}

fn broken_rule(before: State, change: fn(edit State), caller: Str = "") -> Text {
  var after = copy before, tx = saved_state.fake_tx(caller, Moment.from_seconds(before.planned_at))
  change(edit after)
  saved_state.run_rules(before, after, edit tx)
  tx.broken_rule?.text() else "none"
}

test "a plan that's left alone breaks no rule" {
  expect broken_rule(planned(), _ => {}) == "none"
}

test "reports can't overlap" {
  report = hourly(1, 1, 2, 5)[0]
  shifted = Report { ..report, span: Span { start: march(1, 1) + 60, end: march(1, 2) + 60 } }
  broken = broken_rule(State {}, state => {
    for each_one in [report, shifted] { state.reports.put(each_one.span.start, each_one) }
  })

  expect broken == "no usage is counted twice"
}

test "slots can't overlap, or be too fast" {
  twice = broken_rule(planned(), state => {
    state.transfers.insert("b", state.transfers.get("a") else panic("it's planned"))
  })

  slower = broken_rule(planned(), state => {
    state.connection = Connection { ..sample_connection(), household_bytes_per_second: 1 }
  })

  expect twice == "slots fit the line" and slower == "slots fit the line"
}

test "slots can't be left in the household's reserve" {
  (margin_bytes, expected) = each((14_200, "none"), (14_201, "slots leave the reserve alone"))
  broken = broken_rule(planned(), state => {
    state.connection = Connection { ..sample_connection(), margin_bytes }
  })

  expect broken == expected
}

test "a slot that has begun can't be dropped" {
  var running = planned()
  running.replan(march(1, 9) + 600)
  removes = each(true, false)
  broken = broken_rule(running, state => {
    order = (state.transfers.get("a") else panic("it's planned")).order
    if removes { state.transfers.remove("a") } else { state.transfers.put("a", Transfer(order)) }
  })

  expect broken == "a slot that has begun is kept"
}

test "a slot can be dropped until the minute before the one in which it starts" {
  (seconds, expected) = each((59, "none"), (60, "a slot that has begun is kept"))
  broken = broken_rule(planned(), state => {
    state.planned_at += seconds
    _ = state.transfers.update("a", transfer => transfer.put_off(:not_enough_data, march(1, 9)))
  })

  expect broken == expected
}

test "canceling can't drop what may have been sent" {
  var running = planned()
  running.replan(march(1, 9) + 600)
  (seconds, expected) = each((600, "none"), (599, "a slot that has begun is kept"))
  broken = broken_rule(running, state => {
    _ = state.transfers.update("a", transfer => transfer.cancel(march(1, 9) + seconds))
  })

  expect broken == expected
}

test "a full count can't drop what may have been sent" {
  var running = planned(reports_progress: true)
  running.replan(march(1, 9) + 600)
  (seconds, expected) = each((600, "none"), (599, "a slot that has begun is kept"))
  broken = broken_rule(running, state => state.count_progress("a", 30_000, march(1, 9) + seconds))
  expect broken == expected
}

test "the planning time can't go back" {
  expect broken_rule(planned(), state => { state.planned_at -= 1 }) == "time doesn't go back"
}

test "a reply's time is kept, but doesn't put off doubting the clock" {
  var state = planned()
  state.advance_reply_time(Moment.from_seconds(march(3)))
  expect state.planning_time(Moment.from_seconds(march(2))) == march(3)
  expect state.planning_time(Moment.from_seconds(march(4, 9) + 1)) fails error.Error {
    status: 409,
    ..,
  }
}

test "a reply's time can't go back, or leap more than 72 hours from the plan" {
  refused = "replies' time doesn't go back or leap"
  (replied_at, expected) =
    each((march(2) - 1, refused), (march(4, 9), "none"), (march(4, 9) + 1, refused))
  before = State { ..planned(), replied_at: march(2) }
  expect broken_rule(before, state => { state.replied_at = replied_at }) == expected
}

test "the planning time can't leap more than 72 hours, once there's a connection" {
  (seconds, expected) = each((259_200, "none"), (259_201, "time doesn't leap ahead"))
  expect broken_rule(planned(), state => { state.planned_at += seconds }) == expected
  expect broken_rule(State {}, state => { state.planned_at += seconds }) == "none"
}

test "nobody but the owner can confirm the clock" {
  caller = each("owner", "script", "router", "")
  later = Moment.from_seconds(march(9))
  broken = broken_rule(planned(), state => state.confirm_clock(later), caller)
  expect broken == if caller == "owner" { "none" } else { "only the owner confirms the clock" }
}

test "even the owner can't leap past the time that was confirmed, then or later" {
  var confirmed = planned()
  confirmed.confirm_clock(Moment.from_seconds(march(9)))
  before = if each(true, false) { planned() } else { copy confirmed }
  broken = broken_rule(before, caller: "owner", state => {
    state = copy confirmed
    state.replan(march(20))
  })

  expect broken == "time doesn't leap ahead"
}

test "the clock is believed for 72 hours after the last plan, and not a second more" {
  expect planned().planning_time(Moment.from_seconds(march(4, 9))) == march(4, 9)
  expect planned().planning_time(Moment.from_seconds(march(4, 9) + 1)) fails error.Error {
    status: 409,
    ..,
  }
}
