// What the server does when the machine's clock goes back.
import server/scenarios { kill, move_clock, start }
import ./scenes {
  budget_at, declare, gb, has_reason, latest, move_to, order, set_terms, with_server,
}

with scenarios

fn restart_behind(time: Duration) {
  kill()
  move_clock(-time)
  start([])
}

test "a transfer that has read done stays done, though only reads came since it was declared" {
  restarts = each(false, true)
  with_server(() => {
    set_terms(cap: 10 * gb)
    backup = declare(order(gb, "01T12:00", can_pause: false))
    expect backup.text_at("slots.0.from") == "2027-03-01T09:02:00Z"
    expect backup.text_at("slots.0.to") == "2027-03-01T09:08:40Z"
    move_to(1, 9, 12)
    done = latest(backup)
    expect done.text_at("status") == "done" and done.json_at("slots") == backup.json_at("slots")

    if restarts { restart_behind(48h) } else { move_clock(-1h) }
    expect latest(backup).body == done.body
    urgent = declare(order(10 * gb, "01T12:00", priority: 9, can_pause: false))
    expect has_reason(urgent, "waiting", "not_enough_data")
    expect latest(backup).body == done.body and budget_at("this_month.left_bytes") == 9 * gb
  })
}
