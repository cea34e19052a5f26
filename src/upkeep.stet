// Keeps the plan up to date while nobody calls, and forgets what no budget needs any more.
import server/http
import server/jobs
import ./idempotency
import ./state { Reports, Transfers, database, kept_seconds }
import ./units { Second }

// Every time zone's midnight is on a quarter hour, so a new day or month is planned for at once.
// While the clock is in doubt, the job fails, which saves nothing, and is soon tried again.
pub fn add_job(edit router: http.Router<Text>) {
  router.background(() => {
    jobs.every(database, "replan", 15m, (state, tx) => {
      now = state.planning_time(tx.now)
      forget_reports(edit state.reports, now - kept_seconds)
      forget_transfers(edit state.transfers, now - kept_seconds)
      idempotency.forget_expired(edit state.used_keys, now)
      state.replan(now)
    })
  })
}

fn forget_reports(edit reports: Reports, cutoff: Second) {
  claim every start: Int {
    reports.row(start) == (old reports).row(start)
      or (reports.row(start) is none and start < cutoff)
  }

  for start in reports.all().before(cutoff).limit(10_000).keys() { reports.remove(start) }
}

fn forget_transfers(edit transfers: Transfers, cutoff: Second) {
  claim every id: Text {
    transfers.row(id) == (old transfers).row(id)
      or (transfers.row(id) is none
        and (old transfers).row(id) is some(was)
        and not was.is_open(cutoff)
        and was.slots.all(slot => slot.span.end < cutoff))
  }

  for (id, transfer) in transfers.all().to_list() {
    if transfer.ends_at() < cutoff { transfers.remove(id) }
  }
}
