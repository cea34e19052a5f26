// Works out how much of the cap is spare, in this billing month and the next.
import ./calendar { Calendar, Dates }
import ./connection { Connection }
import ./household { Estimate }
import ./report { Report, reports_during }
import ./slot { Slot, total_metered_bytes }
import ./span { Span, Spans }
import ./units { ByteCount, Second }

pub data Month {
  span: Span,
  metered: Spans,
  unreported: Spans,  // the metered seconds that no report covers, past or future
  cap_bytes: ByteCount,
  used_bytes: Size,       // what the router has reported in metered hours
  household_bytes: Size,  // what the household is expected to use in the rest of them
  margin_bytes: ByteCount,
}

fn Month.new(
  dates: Dates,
  connection: Connection,
  calendar: Calendar,
  reports: [Report],
  weekdays: [Estimate],
  now: Second,
) -> Month {
  span = calendar.span_of(dates)
  metered = calendar.metered(dates)
  var unreported = copy metered
  for report in reports_during(reports, span) { unreported.remove(report.span) }
  Month {
    span,
    metered,
    unreported,
    cap_bytes: connection.cap_bytes,
    used_bytes: reports_during(reports, span).sum(report => {
      report.most_bytes_in(metered.overlap(report.span), connection.line_bytes_per_second)
    }),
    household_bytes: dates.list().sum(date => {
      day = household.observe(calendar, reports, date, now)
      day.unreported_bytes(weekdays[date.weekday() - 1].bytes)
    }),
    margin_bytes: connection.margin_bytes,
  }
}

// This is negative if the household alone is on course to pass the cap.
pub fn Month.spare_bytes(self) -> Int {
  @cap_bytes - @used_bytes - @household_bytes - @margin_bytes
}

// Returns what's spare once these slots have run. Where the router has reported a slot's time, its
// bytes are in `used_bytes` already.
pub fn Month.bytes_left_after(self, slots: [Slot]) -> Int {
  @spare_bytes() - total_metered_bytes(slots, @unreported)
}

pub data Budget { weekdays: List<Estimate>, months: [Month; 2] }

// The reports have to be in order, and not overlap.
pub fn Budget.new(connection: Connection, reports: [Report], now: Second) -> Budget {
  calendar = Calendar(connection)
  weekdays = household.estimates(calendar, reports, connection.household_daily_bytes, now)
  this_month = calendar.month_of(calendar.date_at(now))
  next_month = calendar.month_of(this_month.end)
  months = [
    Month(this_month, connection, calendar, reports, weekdays, now),
    Month(next_month, connection, calendar, reports, weekdays, now),
  ]

  Budget { weekdays, months }
}
