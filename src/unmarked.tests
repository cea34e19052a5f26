// What's held back for the household when the router leaves out `server_bytes`.
import server/scenarios { Reply, kill, start }
import ./samples { march }
import ./scenes {
  budget_at, declare, gb, has_reason, hour_report, latest, move_to, order, send_usage, set_terms,
  times, with_server,
}

with scenarios

// Reports the 1st's hours from `first` on, each as it ends.
fn report_hours(first: Int, amounts: [Int], server_bytes: Int? = none) {
  for index, bytes in amounts {
    move_to(1, max(first + index + 1, 9))
    expect send_usage([hour_report(march(1, first + index), bytes, server_bytes)]).status() == 200
  }
}

// March has 18 GB to spare, and a backup takes it all after a quiet morning.
fn start_backup(server_bytes: Int? = none) {
  set_terms(cap: 576 * gb, guess: 18 * gb)
  report_hours(6, [0, 0, 0], server_bytes)
  expect times(declare(order(18 * gb, "01T23:00"))) == ["01T09:02-10:02", "01T10:02-11:02"]
}

// Returns a transfer that has waited behind the backup, as it is at 16:00.
fn download_after_backup(server_bytes: Int?) -> Reply {
  start_backup(server_bytes)
  download = declare(order(10 * gb, "01T23:00"))
  report_hours(9, [8_700_000_000, 9 * gb, 300_000_000, 0, 0, 0, 0], server_bytes)
  latest(download)
}

test "a backup's own traffic doesn't free the household's evening" {
  restarts = each(false, true)
  with_server(() => {
    download = download_after_backup(server_bytes: none)
    if restarts {
      kill()
      start([])
    }

    expect has_reason(latest(download), "waiting", "not_enough_data")
    expect budget_at("this_month.used_bytes") == 18 * gb
    expect budget_at("this_month.household_bytes") == 558 * gb
    expect budget_at("this_month.left_bytes") == 0
  })
}

test "a router that says that the server sent nothing is believed" {
  with_server(() => {
    expect download_after_backup(server_bytes: 0).text_at("status") == "accepted"
    expect budget_at("this_month.household_bytes") == 548 * gb
  })
}

test "what the slots can't have carried is the household's, and the estimates take it all" {
  with_server(() => {
    start_backup()
    report_hours(9, [8_700_000_000, 9 * gb, 5_300_000_000])
    expect budget_at("this_month.used_bytes") == 23 * gb
    expect budget_at("this_month.household_bytes") == 553 * gb
    report_hours(12, List.filled(12, gb))
    expect budget_at("weekdays.0.household_bytes") == 35 * gb
  })
}
