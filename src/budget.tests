import random
import ./connection { FreeHours }
import ./samples { at_minute, hourly, march, sample_connection }

fn march_budget(reports: [Report], now: Second) -> Month {
  Budget(sample_connection(), reports, [], now).months[0]
}

test "with no reports, every day is held back at the owner's guess, even those that are past" {
  connection = Connection { ..sample_connection(), margin_bytes: 200 }
  months = Budget(connection, [], [], march(20)).months
  expect months[0].span == Span { start: march(1), end: march(32) }
  expect months[0].spare_bytes() == 100_000 - 31 * 1800 - 200
  expect months[1].spare_bytes() == 100_000 - 30 * 1800 - 200
}

test "reports take the place of the guess, and set what later Mondays hold back" {
  month = march_budget(hourly(1, 0, 6, 30_000) + hourly(1, 6, 24, 15, server_bytes: 5), march(2))
  expect month.used_bytes == 270
  expect month.household_bytes == 4 * 1395 + 26 * 1800  // 1395 is (180 + 3 * 1800) / 4.
}

test "last month's usage isn't counted against this month's cap" {
  expect march_budget(hourly(0, 0, 24, 10), march(2)).used_bytes == 0
}

test "a report that runs past the free hours counts all that its metered part could have carried" {
  span = Span { start: march(1, 5) + 2, end: march(1, 6) + 2 }
  (bytes, counted) = each((7, 7), (30_000, 20), (360_000, 200))
  expect march_budget([Report { span, bytes, server_bytes: 0 }], march(2)).used_bytes == counted
}

test "a partly metered report is charged at the whole line's speed, as the household uses it too" {
  connection = Connection { ..sample_connection(), household_bytes_per_second: 6 }
  span = Span { start: march(1, 5) + 2, end: march(1, 6) + 2 }
  reports = [Report { span, bytes: 3000, server_bytes: 0 }]
  expect Budget(connection, reports, [], march(2)).months[0].used_bytes == 20
}

test "months run from the owner's billing day" {
  connection = Connection { ..sample_connection(), reset_day: 15 }
  reports = hourly(14, 23, 24, 70) + hourly(15, 6, 7, 5)
  before = Budget(connection, reports[..1], [], march(15) - 1).months
  expect before[0].span == Span { start: march(-13), end: march(15) } and before[0].used_bytes == 70
  after = Budget(connection, reports, [], march(15, 7)).months
  expect after[0].span == Span { start: march(15), end: march(46) } and after[0].used_bytes == 5
  expect after[1].span == Span { start: march(46), end: march(76) }
}

test "a report across the month's end is charged to each month for what its part could carry" {
  connection = Connection { ..sample_connection(), free_hours: none }
  span = Span { start: march(32) - 100, end: march(32) + 20 }
  reports = [Report { span, bytes: 1100, server_bytes: 0 }]
  months = Budget(connection, reports, [], march(32) - 1).months
  expect months[0].used_bytes == 1000 and months[1].used_bytes == 200
  april = Budget(connection, reports, [], march(33)).months[0]
  expect april.used_bytes == 200
  expect april.unreported.items == [Span { start: span.end, end: march(62) }]
}

test "an evening's use is held back in full, though its report runs on into the free hours" {
  free_hours = FreeHours { from: at_minute(23 * 60 + 30), to: at_minute(6 * 60) }
  connection = Connection { ..sample_connection(), free_hours, household_daily_bytes: 0 }
  budget = Budget(connection, hourly(1, 0, 23, 0) + hourly(1, 23, 24, 1000), [], march(2))
  expect budget.months[0].used_bytes == 1000
  expect budget.weekdays[0].bytes == 1000
}

// A day is counted here in steps of ten minutes.
type Step = Int where 0 <= it < 144
type ReportsPerTwoHours = Int where it is 2 | 3 | 4 | 6 | 12

test "a household that repeats itself has its provider's bill held back, however it's reported" (
  seed: u64,
  free_from: Step,
  free_to: Step,
  first_report: Step,
  frequency: ReportsPerTwoHours,
) {
  var rng = random.new(seed)
  habit = List.filled_by(144, _ => rng.below(2) * rng.below(6001))  // up to the line's speed
  free_steps = (free_to - free_from).floor_mod(144)
  daily_bill = (habit + habit)[free_from + free_steps..free_from + 144].sum()

  length = 12 / frequency
  reports = List.filled_by(30 * 144 / length, index => {
    first = first_report + index * length
    span = Span { start: march(-19) + first * 600, end: march(-19) + (first + length) * 600 }
    bytes = List.filled_by(length, step => habit[(first + step) % 144]).sum()
    Report { span, bytes, server_bytes: 0 }
  })

  var connection = Connection { ..sample_connection(), free_hours: none }
  if free_steps > 0 {
    connection.free_hours = FreeHours {
      from: at_minute(10 * free_from),
      to: at_minute(10 * free_to),
    }
  }

  // Only the two reports at the ends of the free hours can have bytes that aren't billed.
  april = Budget(connection, reports, [], march(11) + first_report * 600).months[1]
  expect april.household_bytes >= 30 * daily_bill
  expect april.household_bytes <= 30 * (daily_bill + 2 * (length - 1) * 6000 + 1)
}
