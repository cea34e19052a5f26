// What the server does when the machine's clock goes back.
import tasks
import server/scenarios { Reply, move_clock, power_loss, set_disk_fault, start }
import ./scenes {
  SentTerms, budget_at, call_off, capped, client, declare, gb, has_reason, is_conflict, latest,
  move_to, nights_only, order, restart, send_terms, with_terms,
}

with scenarios

test "a transfer that has read done stays done, though only reads came since it was declared" {
  restarts = each(false, true)
  with_terms(capped(10 * gb), () => {
    backup = declare(order(gb, "01T12:00", can_pause: false))
    expect backup.text_at("slots.0.from") == "2027-03-01T09:02:00Z"
    expect backup.text_at("slots.0.to") == "2027-03-01T09:08:40Z"
    move_to(1, 9, 12)
    done = latest(backup)
    expect done.text_at("status") == "done" and done.json_at("slots") == backup.json_at("slots")

    if restarts { restart(moving_clock: -48h) } else { move_clock(-1h) }
    expect latest(backup).body == done.body
    urgent = declare(order(10 * gb, "01T12:00", priority: 9, can_pause: false))
    expect has_reason(urgent, "waiting", "not_enough_data")
    expect latest(backup).body == done.body and budget_at("this_month.left_bytes") == 9 * gb
  })
}

// Takes 9 GB of a cap of 10 GB, from 09:02 to 10:02.
fn declare_backup() -> Reply {
  declare(order(9 * gb, "01T12:00", can_pause: false), key: "nightly")
}

// The requests that change no transfer, but whose replies tell of its slots.
type Look = transfer | transfers | plan | budget | repeat | slower_line

fn take_a_look(look: Look, backup: Reply) {
  match look {
    :transfer => expect latest(backup).status() == 200
    :transfers | :plan | :budget => expect client("owner").get("/{look.name}").status() == 200
    :repeat => expect declare_backup().body == backup.body
    :slower_line => {
      refused = send_terms(SentTerms { ..nights_only, line_bytes_per_second: 1 })
      expect is_conflict(refused, "slot_running")
    }
  }
}

// These are the seconds after 09:00 at which the backup is fixed, and the job hasn't run yet.
type Unplanned = Int where 60 <= it < 890
type Setback = Int where 1 <= it <= 40_000_000

test "whichever reply has shown a slot, no clock takes away what had begun of it" (
  look: Look,
  seconds: Unplanned,
  setback: Setback,
  loses_power: Bool,
) {
  set_time_limit(120s)
  with_terms(capped(10 * gb), () => {
    backup = declare_backup()
    move_clock(Duration.from_seconds(seconds))
    take_a_look(look, backup)

    if loses_power { power_loss() }
    move_clock(Duration.from_seconds(-setback))
    if loses_power { start([]) }
    urgent = declare(order(10 * gb, "01T12:00", priority: 9))
    expect latest(backup).body == backup.body
    expect has_reason(urgent, "waiting", "not_enough_data")

    // Even a cancel leaves what could have been sent by the time of that reply.
    _ = call_off(urgent)
    _ = call_off(backup)
    expect budget_at("this_month.planned_bytes") == 2_500_000 * max(seconds - 120, 0)
  })
}

test "while the time can't be saved, reads go on until they'd show a slot that's fixed" {
  with_terms(capped(10 * gb), () => {
    backup = declare_backup()
    set_disk_fault(:full)
    move_clock(30s)
    expect latest(backup).body == backup.body
    move_clock(30s)
    expect latest(backup).status() == 507
    set_disk_fault(:ok)
    expect latest(backup).body == backup.body
  })
}

test "a transfer that's refused isn't said to be partly done, though the time has moved on" {
  with_terms(capped(10 * gb), () => {
    _ = declare_backup()
    move_clock(5m)
    late = declare(order(gb, "01T09:01"), key: "k")
    expect late.status() == 400 and not late.contains("x-partly-done")
  })
}

test "whatever fails while several scripts read, a transfer that one has seen done stays done" {
  with_terms(capped(10 * gb), () => {
    backup = declare(order(gb, "01T12:00", can_pause: false))
    move_to(1, 9, 12)
    replies = simulate(() => tasks.map_index(3, _ => latest(backup)))
    shown = replies.filter(reply => reply.end is :status(200))
    restart(moving_clock: -48h)
    expect shown.all(
      reply => reply.text_at("status") == "done" and reply.body == latest(backup).body
    )
  })
}
