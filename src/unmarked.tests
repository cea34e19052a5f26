// What's held back for the household when the router leaves out `server_bytes`.
import random
import server/scenarios { Reply }
import ./samples { march }
import ./scenes {
  budget_at, capped, declare, gb, has_reason, hour_report, latest, move_to, order, paced, restart,
  second_at, send_usage, set_terms, times, with_server, with_terms,
}

with scenarios

// Reports the 1st's hours from `first` on, each as it ends.
fn report_hours(first: Int, amounts: [Int], server_bytes: Int?) {
  for index, bytes in amounts {
    move_to(1, max(first + index + 1, 9))
    expect send_usage([hour_report(first + index, bytes, server_bytes)]).status() == 200
  }
}

// March has 18 GB to spare, and a backup takes it all after a quiet morning.
fn start_backup(server_bytes: Int?) {
  set_terms(capped(576 * gb, guess: 18 * gb))
  report_hours(6, [0, 0, 0], server_bytes)
  expect times(declare(order(18 * gb, "01T23:00"))) == ["01T09:02-10:02", "01T10:02-11:02"]
}

// Returns a transfer that has waited behind the backup, as it is at 16:00.
fn download_after_backup(server_bytes: Int?) -> Reply {
  start_backup(server_bytes)
  download = declare(order(10 * gb, "01T23:00"))
  report_hours(9, [8_700_000_000, 9 * gb, 300_000_000, 0, 0, 0, 0], server_bytes)
  latest(download)
}

test "a backup's own traffic doesn't free the household's evening" {
  restarts = each(false, true)
  with_server(() => {
    download = download_after_backup(server_bytes: none)
    if restarts { restart() }

    expect has_reason(latest(download), "waiting", "not_enough_data")
    expect budget_at("this_month.used_bytes") == 18 * gb
    expect budget_at("this_month.household_bytes") == 558 * gb
    expect budget_at("this_month.left_bytes") == 0
  })
}

test "a router that says that the server sent nothing is believed" {
  with_server(() => {
    expect download_after_backup(server_bytes: 0).text_at("status") == "accepted"
    expect budget_at("this_month.household_bytes") == 548 * gb
  })
}

test "what the slots can't have carried is the household's, and the estimates take it all" {
  with_server(() => {
    start_backup(server_bytes: none)
    report_hours(9, [8_700_000_000, 9 * gb, 5_300_000_000], server_bytes: none)
    expect budget_at("this_month.used_bytes") == 23 * gb
    expect budget_at("this_month.household_bytes") == 553 * gb
    report_hours(12, List.filled(12, gb), server_bytes: none)
    expect budget_at("weekdays.0.household_bytes") == 35 * gb
  })
}

test "a server_bytes of null is as if it were left out, and isn't taken for 0" {
  (server_bytes, held_back) = each(("null", 558 * gb), ("0", 557 * gb))
  with_terms(capped(576 * gb, guess: 18 * gb), () => {
    backup = declare(order(gb, "01T12:00"))
    expect backup.text_at("slots.0.from") == "2027-03-01T09:02:00Z"
    expect backup.text_at("slots.0.to") == "2027-03-01T09:08:40Z"
    move_to(1, 10)
    sent = hour_report(9, gb).replace(`"server_bytes":0`, `"server_bytes":` + server_bytes)
    expect send_usage([sent]).status() == 200
    expect budget_at("this_month.used_bytes") == gb
    expect budget_at("this_month.household_bytes") == held_back
  })
}

type Gigabytes = Int where 1 <= it <= 30
type Pace = Int where 1 <= it <= 5  // in fifths of the line's speed
data Backup { size: Gigabytes, pace: Pace, can_pause: Bool, is_due_today: Bool }

// Returns all that a transfer's slots could carry in the hour from `start`.
fn could_carry(transfer: Reply, start: Int) -> Int {
  List
    .filled_by(transfer.int_at("slots.size"), index => {
      from = max(second_at(transfer, "slots.{index}.from"), start)
      to = min(second_at(transfer, "slots.{index}.to"), start + 3600)
      ((to - from) * transfer.int_at("slots.{index}.bytes_per_second")).clamp(
        0,
        transfer.int_at("slots.{index}.bytes"),
      )
    })
    .sum()
}

fn held_back_after(reports: [Text]) -> (Int, Int) {
  expect send_usage(reports).status() == 200
  (budget_at("this_month.household_bytes"), budget_at("next_month.household_bytes"))
}

test "leaving out server_bytes never holds back less than marking the slots' traffic" (
  backups: [Backup; 3],
  seed: u64,
) {
  set_time_limit(120s)
  with_terms(capped(9000 * gb, guess: 90 * gb), () => {
    declared = backups.map(backup => {
      deadline = if backup.is_due_today { "01T23:00" } else { "02T12:00" }
      declare(
        paced(order(backup.size * gb, deadline, 5, backup.can_pause), "{backup.pace * 500_000}")
      )
    })

    var rng = random.new(seed), marked = List<Text>(), unmarked = List<Text>()
    end = 10 + rng.below(28)
    move_to(1, end)
    transfers = declared.map(reply => latest(reply))
    for hour in 6..end {
      carried = transfers.sum(transfer => could_carry(transfer, march(1, hour)))
      bytes = carried * rng.below(3) / 2 + rng.below(3) * gb  // A script may send less, or nothing.
      marked.push(hour_report(hour, bytes, min(bytes, carried)))
      unmarked.push(hour_report(hour, bytes, server_bytes: none))
    }

    // The two differ only once Monday is over, and its traffic is in the estimates.
    (least, held) = (held_back_after(marked), held_back_after(unmarked))
    expect if end < 24 { held == least } else { held.0 >= least.0 and held.1 >= least.1 }
  })
}
