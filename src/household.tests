import ./connection { Connection }
import ./samples { hourly, march, sample_connection }
import ./span { Span }

fn mondays(reports: [Report], now: Second) -> Estimate {
  estimates(Calendar(sample_connection()), reports, 10, 1800, now)[0]
}

const guess = Estimate { bytes: 1800, days_seen: 0 }

test "each weekday is the mean of its own days, and of the guess if that's higher" {
  reports = hourly(1, 0, 24, 10) + hourly(2, 0, 24, 500) + hourly(8, 0, 24, 30)
  week = estimates(Calendar(sample_connection()), reports, 10, 1800, march(10))
  expect week[0] == Estimate { bytes: (180 + 540 + 2 * 1800) / 4, days_seen: 2 }
  expect week[1] == Estimate { bytes: 9000, days_seen: 1 }
  expect week[2] == guess
}

test "free hours and the server's own traffic aren't household demand" {
  reports = hourly(1, 0, 6, 9999) + hourly(1, 6, 24, 510, server_bytes: 500)
  expect mondays(reports, march(2)).bytes == (180 + 3 * 1800) / 4
}

test "a short gap is filled in, and a day with a long one is left out" {
  expect mondays(hourly(1, 6, 23, 10), march(2))
    == Estimate { bytes: (180 + 3 * 1800) / 4, days_seen: 1 }
  expect mondays(hourly(1, 6, 22, 10), march(2)) == guess
}

test "a day counts once it's over, and for four weeks" {
  expect mondays(hourly(1, 6, 23, 10), march(1, 23)) == guess
  expect mondays(hourly(1, 6, 24, 10), march(29, 23)).days_seen == 1
  expect mondays(hourly(1, 6, 24, 10), march(30)) == guess
}

fn still_expected(reports: [Report], now: Second) -> Int {
  calendar = Calendar(sample_connection())
  observe(calendar, reports, [], 10, calendar.date_at(march(1)), now).unreported_bytes(1800)
}

test "what's still expected of a day" {
  expect still_expected([], march(1)) == 1800
  expect still_expected(hourly(1, 6, 15, 10), march(1, 15)) == 1710  // after a quiet morning
  expect still_expected(hourly(1, 6, 15, 900), march(1, 15)) == 900  // after a busy one
  expect still_expected(hourly(1, 6, 23, 10), march(2)) == 100       // with an hour missing
  expect still_expected(hourly(1, 6, 24, 10), march(2)) == 0
}

test "a report across midnight is shared between its two days" {
  calendar = Calendar(Connection { ..sample_connection(), free_hours: none })
  span = Span { start: march(2) - 600, end: march(2) + 1800 }
  reports = [Report { span, bytes: 400, server_bytes: 0 }]
  days =
    [1, 2].map(date => observe(calendar, reports, [], 10, calendar.date_at(march(date)), march(3)))
  expect days.map(day => (day.reported_seconds, day.household_bytes)) == [(600, 100), (1800, 300)]
}

test "a day counts if just nine tenths of its metered time was reported" {
  (seconds, days_seen) = each((719, 0), (720, 1))
  span = Span { start: march(1, 22), end: march(1, 22) + seconds }
  reports = hourly(1, 6, 22, 10) + [Report { span, bytes: 2, server_bytes: 0 }]
  expect mondays(reports, march(2)).days_seen == days_seen
}

type HourlyBytes = Int where 0 <= it <= 300

test "no quiet day takes over a quarter off the guess, and the guess hides no busy one" (
  weeks: [HourlyBytes?; 4],
) {
  var reports = List<Report>(), seen = List<Int>()
  for week, reported in weeks {
    bytes = reported else continue
    reports.append(hourly(1 + 7 * week, 6, 24, bytes))
    seen.push(18 * bytes)
  }

  estimate = mondays(reports, march(23))
  expect estimate.days_seen == seen.size
  expect estimate.bytes >= 1800 - 450 * seen.size
  expect estimate.bytes * seen.size >= seen.sum()
  expect estimate.bytes <= max(1800, seen.max() else 0)
}
