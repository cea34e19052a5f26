// The stored data, and the rules that every change to it has to pass.
import error
import server/http { Request }
import server/rules as store_rules
import server/saved_state { Tx }
import server/store
import ./audit
import ./budget { Budget }
import ./connection { Connection }
import ./idempotency { UsedKeys }
import ./report { Report, are_in_order }
import ./rules { are_apart, keeps_promises, leave_reserve, leave_speed, waits_if_it_can }
import ./schedule { fixed_of, fixed_slots_of, is_replanned }
import ./slot { Slot, running_at }
import ./span { Span }
import ./transfer { Order, Transfer, slots_of, stays_possible }
import ./units { ByteCount, Second, day, hour }

part timekeeping, validity, proofs/state

// How long the past is kept. It's longer than a billing month, and than the estimates look back.
pub const kept_seconds = 35 * day

pub type Reports = store.Table<Int, Report>       // by the start of their span
pub type Transfers = store.Table<Text, Transfer>  // by id, so the oldest is first

pub type State {
  pub connection: Connection? = none,
  pub planned_at: Second = 0,             // the time that the plan went by
  pub readonly replied_at: Second = 0,    // the latest that a reply went by, without a new plan
  pub readonly confirmed_at: Second = 0,  // the plan's time when the owner last confirmed the clock
  pub reports: Reports = store.Table(),
  pub transfers: Transfers = store.Table(),
  pub used_keys: UsedKeys = store.Table(),
}

pub State is store.Tables { replied_at as "seen_at" }

pub const database = saved_state.Database<State>.new()

// Returns whether another report covers any of this one's time. One that has the same start doesn't
// count, since it would be replaced.
pub fn State.overlaps_another(self, report: Report) -> Bool {
  claim if are_filed_apart(@reports) {
    result == any key: Int {
      key != report.span.start
        and @reports.row(key) is some(other)
        and other.reaches_into(report.span)
    }
  }

  Span { start, end } = report.span
  previous = @reports.all().before(start).reversed().limit(1).keys().first() else start
  nearby = @reports.all().from(previous).before(end).values()
  prove every key: Int {
    if previous <= key < end and @reports.row(key) is some(other) { nearby.has(other) }
  }

  prove every key: Int {
    if key < previous and @reports.row(key) is not none {
      previous < start and @reports.row(previous) is not none
    }
  }

  nearby.any(other => other.span.start != start and other.span.end > start)
}

// Returns false if the report overlaps another.
pub fn State.add_report(edit self, report: Report) -> Bool {
  claim identical(self, State { ..old self, reports: @reports })
  claim @reports.differs_only_at(old @reports, report.span.start)
  claim if result { @reports.row(report.span.start) == report } else { identical(self, old self) }
  claim if are_filed_apart(old @reports) { are_filed_apart(@reports) }

  if @overlaps_another(report) { return false }
  @reports.put(report.span.start, report)
  true
}

pub fn State.required_connection(self) -> Connection {
  @connection else fail error.conflict("PUT /connection first", code: "no_connection")
}

pub fn State.budget(self, connection: Connection, now: Second) -> Budget {
  Budget(connection, @reports.all().values(), fixed_slots_of(@transfers.all().values(), now), now)
}

pub fn State.slots(self) -> List<Slot> {
  claim result == slots_of(listed(@transfers))

  @transfers.all().values().flat_map(transfer => transfer.slots)
}

// Returns false if a slot that's fixed, and hasn't ended, would be too fast.
pub fn State.set_connection(edit self, connection: Connection, now: Second) -> Bool {
  claim result == leave_speed(fixed_of(listed(@transfers), now), connection, now)
  claim identical(self, if result { State { ..old self, connection } } else { old self })
  claim if result and is_sound(@transfers, old @connection, now) {
    can_be_planned(@transfers, connection, now)
  }

  fixed = fixed_slots_of(@transfers.all().values(), now)
  if fixed.any(slot => slot.span.end > now and slot.speed > connection.transfer_speed()) {
    return false
  }

  proof fixed_speeds_by_rows(@transfers, connection, now)
  @connection = connection
  true
}

pub fn State.add_transfer(edit self, id: Str, take order: Order) {
  claim identical(self, State { ..old self, transfers: @transfers })
  claim @transfers.differs_only_at(old @transfers, id) and (old @transfers).row(id) is none
  claim @transfers.row(id) is some(added) and added.order == old order and added.slots.is_empty()
  claim if (old self).is_valid() { @is_valid() }
  claim every now: Int {
    if is_sound(old @transfers, @connection, now) { can_be_planned(@transfers, @connection, now) }
  }

  @transfers.insert(id, Transfer(order))
}

// Returns false if there's no such transfer.
pub fn State.cancel_transfer(edit self, id: Str, now: Second) -> Bool {
  claim identical(self, State { ..old self, transfers: @transfers })
  claim every other: Text {
    keeps_promises((old @transfers).row(other), @transfers.row(other), now)
  }

  claim if is_sound(old @transfers, @connection, now) { is_sound(@transfers, @connection, now) }

  @transfers.update(id, transfer => transfer.cancel(now))
}

pub fn State.count_progress(edit self, id: Str, sent_bytes: ByteCount, now: Second) {
  claim identical(self, State { ..old self, transfers: @transfers })
  claim every other: Text {
    keeps_promises((old @transfers).row(other), @transfers.row(other), now)
  }

  claim if is_sound(old @transfers, @connection, now) { is_sound(@transfers, @connection, now) }

  // allow(slow-guard): it walks one transfer's slots, and stops a count reviving one that's over.
  is_found = @transfers.update(id, transfer => transfer.count(sent_bytes, now))
  if not is_found { panic("the caller has looked the transfer up") }
}

// Brings the plan up to date. Any change may alter what fits, so each ends with this, unless it
// only saves a reply's time.
pub fn State.replan(edit self, now: Second) {
  claim identical(self, State { ..old self, planned_at: now, transfers: @transfers })
  claim if @connection is none { identical(@transfers, old @transfers) }
  claim every id: Text {
    match ((old @transfers).row(id), @transfers.row(id)) {
      (some(before), some(after)) => is_replanned(before, after, now)
      (before, after) => before is none and after is none
    }
  }

  spec is_ready = can_be_planned(old @transfers, old @connection, now)
  claim if is_ready { is_sound(@transfers, @connection, now) }
  claim if is_ready and @connection is some(connection) {
    if @budget(connection, now) returns budget {
      every month in budget.months { leave_reserve(slots_of(listed(@transfers)), month, now) }
    }
  }

  claim if is_ready and @connection is some(connection) {
    if @budget(connection, now) returns budget {
      every transfer in listed(@transfers) { waits_if_it_can(transfer, connection, budget, now) }
    }
  }

  @planned_at = now
  connection = @connection else return
  before = @transfers.all().values()
  proof ready_as_a_list(@transfers, connection, now)
  var after = copy before
  schedule.reschedule(edit after, connection, @budget(connection, now), now)
  put_changed(edit @transfers, before, after)

  // So the budget is the same as it was.
  prove fixed_slots_of(@transfers.all().values(), now) == fixed_slots_of(before, now)
  proof sound_as_a_list(@transfers, connection, now)
}

// Replaces the table's rows, which are `before`, and writes only those that differ.
fn put_changed(edit table: Transfers, before: [Transfer], after: [Transfer]) {
  proved require before == listed(table) and after.size == before.size
  claim listed(table) == after
  claim every id: Text { (table.row(id) is none) == ((old table).row(id) is none) }
  claim every i, entry in (old table).entries() { table.row(entry.0) == after[i] }

  ids = table.all().keys()
  for index, id in ids {
    invariant table.entries().size == ids.size
    invariant every i in 0..ids.size {
      table.entries()[i].0 == ids[i]
        and table.entries()[i].1 == if i < index { after[i] } else { before[i] }
    }

    if after[index] != before[index] { table.put(id, after[index]) }
  }
}

pub State is saved_state.Stored {
  keeps_jobs = true

  // There are two kinds of change. One only saves a reply's time, and so needs none of the slower
  // checks. The other makes a new plan.
  //
  // A `proved require` in these checks never runs. It's proved of every route and job, and only
  // tests skip it.
  fn rules(before: State, after: State, edit tx: Tx) {
    // Naming every field makes whoever adds one decide on its rules.
    State {
      connection,
      planned_at: _,
      replied_at,
      confirmed_at: _,
      reports: _,
      transfers: _,
      used_keys: _,
    } = after

    if replied_at != before.replied_at {
      check_reply_time(before, after, edit tx)
    } else {
      check_plan_time(before, after, edit tx)
      check_reports(before, after, edit tx)
      check_transfers(before, after, edit tx)
      if not tx.skips_proof {
        proved require if before.is_valid() { after.is_valid() }
      }

      if connection is some(line) { check_plan(before, after, line, edit tx) }
    }
  }
}

fn check_reports(before: State, after: State, edit tx: Tx) {
  State { reports, planned_at, .. } = after
  reports_are_apart = reports.all_changes(before.reports, (start, _, new_report) => {
    report = new_report else return true
    start == report.span.start and not after.overlaps_another(report)
  })

  tx.guard_rule("no usage is counted twice", reports_are_apart)
  if tx.skips_proof { return }

  // No report is removed while a budget may need it.
  proved require every start: Int {
    if before.reports.row(start) is not none and reports.row(start) is none {
      start < planned_at - 35 * day
    }
  }

  // None is added from outside those days, which limits how many there can be.
  proved require every start: Int {
    if before.reports.row(start) is none and reports.row(start) is not none {
      planned_at - 35 * day <= start <= planned_at
    }
  }
}

fn check_transfers(before: State, after: State, edit tx: Tx) {
  State { transfers, planned_at, .. } = after
  fixed_are_kept = transfers.all_changes(before.transfers, (_, old_one, new_one) => {
    audit.keeps_fixed_slots(old_one, new_one, planned_at)
  })

  tx.guard_rule("a slot that has begun is kept", fixed_are_kept)
  if tx.skips_proof { return }

  proved require every id: Text {
    keeps_promises(before.transfers.row(id), transfers.row(id), planned_at)
  }
}

fn check_plan(before: State, after: State, line: Connection, edit tx: Tx) {
  State { transfers, planned_at, .. } = after
  slots = after.slots()
  tx.guard_rule("slots fit the line", audit.fits_line(slots, line, planned_at))

  budget = after.budget(line, planned_at)
  tx.guard_rule("slots leave the reserve alone", audit.keeps_reserve(slots, budget, planned_at))
  if tx.skips_proof { return }

  // A change that edits nothing leaves a state of which this has been proved already.
  proved require if before.is_valid() and not identical(before, after) {
    every month in budget.months { leave_reserve(slots, month, planned_at) }
  }

  proved require if before.is_valid() and not identical(before, after) {
    every transfer in listed(transfers) { waits_if_it_can(transfer, line, budget, planned_at) }
  }
}
