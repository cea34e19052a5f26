// Keeps planning time, which follows the machine's clock but never goes back or leaps far ahead
// (rules 6 and 8). Two stored times keep it from going back: the plan's, `planned_at`, and the
// latest reply's, `replied_at`. Saving the second makes even a GET a route that writes.
part of state

// How far the clock may be ahead of the last plan before it's in doubt.
const longest_step = 72 * hour

fn State.last_plan_or_reply(self) -> Second { max(@planned_at, @replied_at) }

// Returns the time for a plan or a reply to go by. A home server may start with its clock in the
// past, and slots that have run mustn't then be planned again.
//
// It fails while the clock is in doubt, since a wrong clock looks just like a long stop.
pub fn State.planning_time(self, clock: Moment) -> Second {
  claim fails
    == (@connection is not none and max(clock.seconds(), @replied_at) > @planned_at + 72 * hour)
  claim if succeeds {
    result == max(clock.seconds(), max(@planned_at, @replied_at))
  }

  claim if succeeds and @is_valid() { is_sound(@transfers, @connection, result) }

  now = max(clock.seconds(), @last_plan_or_reply())
  proof stays_sound(@transfers, @connection, @planned_at, now)
  if @connection is not none and now - @planned_at > longest_step {
    last_planned = Moment.from_seconds(@planned_at)
    fail error.conflict(
      "the clock went from {last_planned} to {clock}; if that's right, call POST /clock/confirm",
      code: "clock_jumped",
    )
  }

  now
}

// Believes the clock, however far ahead it is, and brings the plan up to date.
pub fn State.confirm_clock(edit self, clock: Moment) {
  require @confirmed_at <= @planned_at  // since planning time never goes back

  @confirmed_at = max(clock.seconds(), @last_plan_or_reply())
  proof stays_sound(@transfers, @connection, @planned_at, @confirmed_at)
  @replan(@confirmed_at)
}

// Saves the planning time, and then passes it to `view` with the state.
pub fn read_now<T: Copy + Owned>(
  request: Request,
  view: pure fn(State, Second) -> T fails error.Error,
) -> T {
  clock = Clock.now()
  save_reply_time(request, clock)
  database.read(request, state => view(state, state.planning_time(clock)))
}

// A reply that tells of slots, but saves no plan, needs this first, so that a clock that goes back
// can't undo what it has shown. It makes at most one small write for each second.
pub fn save_reply_time(request: Request, clock: Moment) {
  if not database.state().is_new_reply_time(clock) { return }
  database.change(store_rules.no_caller(), (state, tx) => {
    tx.allow_when_full()
    state.advance_reply_time(clock)
  }) catch e {
    // A bad disk needn't stop a reply while no slot is at stake.
    if database.read(request, state => state.slots_need_reply_time(clock)) { fail e }
  }
}

// Until the connection is set, there are no slots to show, and so there's no time to save.
fn State.is_new_reply_time(self, clock: Moment) -> Bool {
  @connection is not none and @planning_time(clock) > @last_plan_or_reply()
}

fn State.advance_reply_time(edit self, clock: Moment) {
  if @is_new_reply_time(clock) { @replied_at = @planning_time(clock) }
}

// Returns whether a slot that's fixed by this clock hadn't ended by the last plan or reply.
fn State.slots_need_reply_time(self, clock: Moment) -> Bool {
  fixed = fixed_slots_of(@transfers.all().values(), @planning_time(clock))
  fixed.any(slot => slot.span.end > @last_plan_or_reply())
}

// What `State.rules` asks of a change that saves a reply's time.
fn check_reply_time(before: State, after: State, edit tx: Tx) {
  replied_at = after.replied_at
  is_in_step = before.replied_at < replied_at <= before.planned_at + 72 * hour
  time_is_steady = tx.keeps_rule("replies' time doesn't go back or leap", is_in_step)
  proved require time_is_steady

  // It does nothing else.
  proved require tx.skips_proof or identical(after, State { ..before, replied_at })
}

// What `State.rules` asks of the time of any other change.
fn check_plan_time(before: State, after: State, edit tx: Tx) {
  State { planned_at, replied_at, confirmed_at, .. } = after
  time_goes_on = tx.keeps_rule("time doesn't go back", planned_at >= before.planned_at)
  proved require time_goes_on

  // Nothing is changed by an earlier time than a reply has gone by.
  proved require tx.skips_proof or planned_at >= replied_at or identical(before, after)

  is_confirming = confirmed_at != before.confirmed_at
  tx.guard_rule("only the owner confirms the clock", not is_confirming or tx.user_id == "owner")

  is_confirmed = is_confirming and planned_at == confirmed_at
  is_small_step = before.connection is none or planned_at <= before.planned_at + 72 * hour
  time_is_steady = tx.keeps_rule("time doesn't leap ahead", is_small_step or is_confirmed)
  proved require time_is_steady
}
