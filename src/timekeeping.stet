// Saves the time that a reply goes by, so that a clock that goes back can't undo what it has shown.
// That makes even a GET a route that writes.
import server/http { Request }
import server/rules
import ./state { database }

// Returns the clock for a read to go by.
pub fn saved_clock(request: Request) -> Moment {
  clock = Clock.now()
  save_time(request, clock)
  clock
}

// This makes at most one small write for each second, and plans nothing.
pub fn save_time(request: Request, clock: Moment) {
  if database.state().has_seen(clock) { return }
  database.change(rules.no_caller(), (state, tx) => {
    tx.allow_when_full()
    state.see(clock)
  }) catch e {
    // A bad disk needn't stop a reply while no slot is at stake.
    if database.read(request, state => state.has_unsaved_slot_time(clock)) { fail e }
  }
}
