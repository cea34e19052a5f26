import ./units { hour }

fn date(text: Str) -> Date { Date.parse(text) else panic("that's a date") }
fn clock(text: Str) -> TimeOfDay { TimeOfDay.parse(text) else panic("that's a time") }

fn calendar(name: Str, from: Str, to: Str, reset_day: time.Day = 1) -> Calendar {
  Calendar {
    zone: tzdata.load(name) else panic("that's a zone"),
    reset_day,
    free_hours: FreeHours { from: clock(from), to: clock(to) },
  }
}

fn month(reset_day: time.Day, on: Str) -> Text {
  dates = calendar("UTC", "00:00", "06:00", reset_day).month_of(date(on))
  "{dates.first} {dates.end}"
}

expect month(1, "2027-12-31") == "2027-12-01 2028-01-01"
expect month(15, "2027-01-14") == "2026-12-15 2027-01-15"
expect month(15, "2027-01-15") == "2027-01-15 2027-02-15"
expect month(31, "2027-02-27") == "2027-01-31 2027-02-28"
expect month(31, "2027-03-30") == "2027-02-28 2027-03-31"

fn free_minutes(in_zone: Str, on: Str, from: Str, to: Str) -> Int {
  local = calendar(in_zone, from, to)
  day = local.day(date(on))
  metered = local.metered(Dates { first: date(on), end: days_after(date(on), 1) })
  (day.seconds() - metered.overlap(day)) / 60
}

test "a clock change never makes a metered hour free" {
  // In Berlin, 02:00 to 03:00 is skipped on 28 March, and comes twice on 31 October.
  expect free_minutes("Europe/Berlin", "2027-03-28", "00:00", "06:00") == 300
  expect free_minutes("Europe/Berlin", "2027-03-28", "00:00", "02:30") == 120
  expect free_minutes("Europe/Berlin", "2027-03-28", "02:10", "02:50") == 0
  expect free_minutes("Europe/Berlin", "2027-10-31", "00:00", "06:00") == 420
  expect free_minutes("Europe/Berlin", "2027-10-31", "02:00", "06:00") == 240
  expect free_minutes("Europe/Berlin", "2027-10-31", "00:00", "02:30") == 150
  expect free_minutes("Europe/Berlin", "2027-10-31", "02:10", "02:50") == 0
}

test "a time is free just when the local clock shows free hours" {
  name = each("UTC", "America/New_York", "Asia/Kolkata", "America/Santiago")
  (from, to) = each(("00:00", "06:00"), ("22:30", "07:00"), ("21:00", "00:00"))
  local = calendar(name, from, to)

  // This includes a night when New York's clocks go forward, and one when Santiago's do.
  dates = Dates { first: date(each("2027-03-10", "2027-09-01")), end: date("2027-10-01") }
  metered = local.metered(dates)
  start = local.span_of(dates).start
  for second in start..start + 240 * hour by 900 {
    shown = local.zone.to_local(Moment.from_seconds(second)).time
    is_free = if from < to {
      clock(from) <= shown < clock(to)
    } else {
      clock(from) <= shown or shown < clock(to)
    }

    expect metered.covers(Span { start: second, end: second + 1 }) != is_free
  }
}

test "a second that's only partly free is metered" {
  local = calendar("UTC", "01:00:00.500", "01:00:10.500")
  dates = Dates { first: date("2027-03-01"), end: date("2027-03-02") }
  expect local.metered(dates).overlap(local.span_of(dates)) == 24 * hour - 9
}
