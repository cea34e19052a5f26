// Estimates how much of the cap the household uses, by weekday. Only metered hours count.
import time { Date }
import ./calendar { Calendar, Dates, days_after }
import ./report { Report, reports_during }
import ./slot { Slot }
import ./units { ByteCount, Second, Speed }

const history_weeks = 4

// What the router has said about one day's metered hours.
pub data Day {
  date: Date,
  is_over: Bool,
  metered_seconds: Size,
  reported_seconds: Size,
  household_bytes: Size,
} where reported_seconds <= metered_seconds

// Unmarked traffic is the household's unless `slots`, which are in order, could have carried it.
pub fn observe(
  calendar: Calendar,
  reports: [Report],
  slots: [Slot],
  line_speed: Speed,
  date: Date,
  now: Second,
) -> Day {
  span = calendar.day(date)
  metered = calendar.metered(Dates { first: date, end: days_after(date, 1) })
  metered_nearby = calendar.metered(Dates { first: days_after(date, -1), end: days_after(date, 2) })
  var reported_seconds = 0, household_bytes = 0
  for report in reports_during(reports, span) {
    seconds = metered.overlap(report.span)
    if seconds == 0 { continue }
    reported_seconds += seconds

    // The household is expected to need what it's charged. Two days may share a report's charge.
    charged_seconds = metered_nearby.overlap(report.span)
    charge = min(report.most_bytes_in(charged_seconds, line_speed), report.household_bytes(slots))
    household_bytes += scaled(charge, seconds, charged_seconds)
  }

  metered_seconds = metered.overlap(span)
  Day { date, is_over: span.end <= now, metered_seconds, reported_seconds, household_bytes }
}

// Returns `bytes * numerator / denominator`, rounded up.
fn scaled(bytes: Size, numerator: Size, denominator: Int) -> Size {
  require denominator > 0

  bytes.mul_div(numerator, denominator, :ceiling) else panic("a day's bytes fit in an Int")
}

// A day with long gaps says little, since the router may have missed the busy evening.
fn Day.is_known(self) -> Bool {
  @is_over and @reported_seconds > 0 and @reported_seconds * 10 >= @metered_seconds * 9
}

// Returns how much the household may use, or have used, in the part of this day that has no report.
pub fn Day.unreported_bytes(self, ordinary: Size) -> Size {
  // Time that has no report gets at least its share of an ordinary day.
  claim result * @metered_seconds >= ordinary * (@metered_seconds - @reported_seconds)

  // A quiet morning doesn't give away the evening's bytes.
  claim if not @is_over and @reported_seconds < @metered_seconds {
    @household_bytes + result >= ordinary
  }

  if @reported_seconds == @metered_seconds { return 0 }
  share = scaled(ordinary, @metered_seconds - @reported_seconds, @metered_seconds)
  if @is_known() { share } else { max(share, ordinary - @household_bytes) }
}

// A weekday's ordinary demand, and how many reported days that comes from.
pub data Estimate { bytes: Size, days_seen: Size }

// The guess stands in for each week that has no day, if that makes the mean higher.
fn Estimate.new(total: Size, days_seen: Size, guess: ByteCount) -> Estimate {
  require days_seen <= history_weeks

  padded = (total + (history_weeks - days_seen) * guess).ceil_div(history_weeks)
  bytes = if days_seen == 0 { padded } else { max(padded, total.ceil_div(days_seen)) }
  Estimate { bytes, days_seen }
}

// Returns the first date that the estimates look at.
pub fn history_start(today: Date) -> Date { days_after(today, -7 * history_weeks) }

// Returns an estimate for each weekday, from Monday to Sunday. These take all unmarked traffic for
// the household's, since a script may not have used its slots.
pub fn estimates(
  calendar: Calendar,
  reports: [Report],
  line_speed: Speed,
  guess: ByteCount,
  now: Second,
) -> List<Estimate> {
  today = calendar.date_at(now)
  dates = Dates { first: history_start(today), end: today }
  known = dates.list()
    .map(date => observe(calendar, reports, [], line_speed, date, now))
    .filter(day => day.is_known())
  List.filled_by(7, index => {
    days = known.filter(day => day.date.weekday() == index + 1)
    total = days.sum(day => scaled(day.household_bytes, day.metered_seconds, day.reported_seconds))
    Estimate(total, days.size, guess)
  })
}
