// Keeps the plan up to date while nobody calls, and forgets what no budget needs any more.
import server/http
import server/jobs
import ./state { State, database }
import ./units { Second, day }

// This is longer than a billing month, and than the history that the estimates use.
const kept_seconds = 35 * day

// Every time zone's midnight is on a quarter hour, so a new day or month is planned for at once.
pub fn add_job(edit router: http.Router<Text>) {
  router.background(() => {
    jobs.every(database, "replan", 15m, (state, tx) => {
      now = state.time(tx.now)
      forget_before(edit state, now - kept_seconds)
      state.replan(now)
    })
  })
}

fn forget_before(edit state: State, cutoff: Second) {
  for start in state.reports.all().before(cutoff).limit(10_000).keys() {
    state.reports.remove(start)
  }

  for (id, transfer) in state.transfers.all().to_list() {
    if transfer.ends_at() < cutoff { state.transfers.remove(id) }
  }
}
