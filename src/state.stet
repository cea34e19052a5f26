// The stored data, and the rules that every change to it has to pass.
import error
import server/saved_state { Tx }
import server/store
import ./audit
import ./budget { Budget }
import ./connection { Connection }
import ./report { Report }
import ./schedule
import ./slot { Slot }
import ./span { Span }
import ./transfer { Transfer }
import ./units { Second }

pub type State {
  pub connection: Connection? = none,
  pub planned_at: Second = 0,
  pub reports: store.Table<Int, Report> = store.Table(),       // by the start of their span
  pub transfers: store.Table<Text, Transfer> = store.Table(),  // by id, so the oldest is first
}

pub State is store.Tables

pub const database = saved_state.Database<State>.new()

// Returns whether another report covers any of this one's time. One that has the same start doesn't
// count, since it would be replaced.
pub fn State.overlaps_another(self, report: Report) -> Bool {
  Span { start, end } = report.span
  previous = @reports.all().before(start).reversed().limit(1).values()
  previous.any(other => other.span.end > start)
    or @reports.all().after(start).before(end).count() > 0
}

// Returns the time to plan by, which never goes back. A home server may start with its clock in the
// past, and slots that have run mustn't then be planned again.
pub fn State.time(self, clock: Moment) -> Second { max(clock.seconds(), @planned_at) }

pub fn State.required_connection(self) -> Connection {
  @connection else fail error.conflict("PUT /connection first", code: "no_connection")
}

pub fn State.budget(self, now: Second) -> Budget {
  Budget(@required_connection(), @reports.all().values(), now)
}

pub fn State.slots(self) -> List<Slot> {
  @transfers.all().values().flat_map(transfer => transfer.slots)
}

// Brings the plan up to date. Every change ends with this, since any may alter what fits.
pub fn State.replan(edit self, now: Second) {
  @planned_at = now
  connection = @connection else return
  before = @transfers.all().values()
  var after = copy before
  schedule.reschedule(edit after, connection, Budget(connection, @reports.all().values(), now), now)
  for index, id in @transfers.all().keys() {
    if after[index] != before[index] { @transfers.put(id, after[index]) }
  }
}

pub State is saved_state.Stored {
  keeps_jobs = true

  fn rules(before: State, after: State, edit tx: Tx) {
    State { connection, planned_at, reports, transfers } = after

    reports_are_apart = reports.all_changes(before.reports, (start, _, new_report) => {
      report = new_report else return true
      start == report.span.start and not after.overlaps_another(report)
    })

    tx.guard_rule("no usage is counted twice", reports_are_apart)

    tx.guard_rule("time doesn't go back", planned_at >= before.planned_at)

    fixed_are_kept = transfers.all_changes(before.transfers, (_, old_one, new_one) => {
      audit.keeps_fixed_slots(old_one, new_one, planned_at)
    })

    tx.guard_rule("a slot that has begun is kept", fixed_are_kept)

    line = connection else return
    slots = after.slots()
    tx.guard_rule("slots fit the line", audit.fits_line(slots, line, planned_at))

    budget = Budget(line, reports.all().values(), planned_at)
    tx.guard_rule("slots leave the reserve alone", audit.keeps_reserve(slots, budget, planned_at))
  }
}
