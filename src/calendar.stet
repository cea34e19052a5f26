// Turns the provider's local days, billing months and free hours into spans of seconds.
import time { Date, TimeOfDay }
import tzdata
import zone { LocalTime, Zone }
import ./connection { Connection, FreeHours }
import ./span { Span, Spans }
import ./units { Second }

// The dates from `first` up to, but not including, `end`.
pub data Dates { first: Date, end: Date }

pub fn Dates.list(self) -> List<Date> { @first.through(days_after(@end, -1)) }

// These dates run from one billing day to the next.
pub spec fn Dates.is_billing_month(self, reset_day: Int) -> Bool {
  is_billing_day(@first, reset_day)
    and is_billing_day(@end, reset_day)
    and 12 * @end.year + @end.month == 12 * @first.year + @first.month + 1
}

spec fn is_billing_day(date: Date, reset_day: Int) -> Bool {
  date.day == min(reset_day, time.month_length(date.year, date.month))
}

pub fn days_after(date: Date, days: Int) -> Date {
  date.plus_days(days) else panic("the clock is far from the years 0 and 9999")
}

pub type Calendar {
  pub readonly zone: Zone,
  pub readonly reset_day: time.Day,
  pub readonly free_hours: FreeHours?,
}

pub fn Calendar.new(connection: Connection) -> Calendar {
  claim identical(tzdata.load(connection.time_zone), some(result.zone))
  claim result.reset_day == connection.reset_day and result.free_hours == connection.free_hours

  Calendar {
    zone: tzdata.load(connection.time_zone) else panic("the zone was checked when it was set"),
    reset_day: connection.reset_day,
    free_hours: connection.free_hours,
  }
}

pub fn Calendar.date_at(self, second: Second) -> Date {
  @zone.to_local(Moment.from_seconds(second)).date
}

pub fn Calendar.span_of(self, dates: Dates) -> Span {
  start = @zone.start_of_day(dates.first).seconds()
  Span { start, end: @zone.start_of_day(dates.end).seconds() }
}

// Returns the dates that `span` reaches into.
pub fn Calendar.dates_of(self, span: Span) -> Dates {
  Dates { first: @date_at(span.start), end: days_after(@date_at(span.end), 1) }
}

pub fn Calendar.day(self, date: Date) -> Span {
  @span_of(Dates { first: date, end: days_after(date, 1) })
}

// Returns the billing month that `date` is in.
pub fn Calendar.month_of(self, date: Date) -> Dates {
  claim result.is_billing_month(@reset_day)
  claim result.first <= date < result.end
  claim if is_billing_day(date, @reset_day) { result.first == date }

  offset = if date < @reset_date(date, 0) { -1 } else { 0 }
  Dates { first: @reset_date(date, offset), end: @reset_date(date, offset + 1) }
}

fn Calendar.reset_date(self, date: Date, months_later: Int) -> Date {
  claim is_billing_day(result, @reset_day)
  claim 12 * result.year + result.month == 12 * date.year + date.month + months_later

  month = date.year_month().plus_months(months_later)
    else panic("the clock is far from the years 0 and 9999")
  last = month.last_day()
  last.with_day(min(@reset_day, last.day))
}

// Returns the seconds of these dates that count against the cap.
pub fn Calendar.metered(self, dates: Dates) -> Spans {
  claim every time: Int {
    if result.has(time) { @span_of(dates).has(time) }
  }

  var metered = Spans.of(@span_of(dates))
  free = @free_hours else return metered

  // The night that begins the day before may reach into the first date.
  for date in days_after(dates.first, -1).through(dates.end) {
    (_, start) = @instants(date, free.from)
    (end, _) = @instants(if free.to < free.from { days_after(date, 1) } else { date }, free.to)

    // Both are rounded toward the middle, so a second that's partly metered is metered.
    first_free = start.ms().ceil_div(1000)
    if first_free < end.seconds() {
      metered.remove(Span { start: first_free, end: end.seconds() })
    }
  }

  metered
}

// Returns all the other seconds of these dates.
pub fn Calendar.free(self, dates: Dates) -> Spans {
  var free = Spans.of(@span_of(dates))
  for span in @metered(dates).items { free.remove(span) }

  free
}

// Returns the first and the last instant that a local time may mean. They differ when the clocks go
// back, and we don't know which the provider takes, so free hours get the shorter reading.
fn Calendar.instants(self, date: Date, time: TimeOfDay) -> (Moment, Moment) {
  match @zone.to_moment(LocalTime { date, time }) {
    :unique(instant) => (instant, instant)
    :ambiguous(first, last) => (first, last)
    :skipped(before, _) => {
      jump = @zone.next_change(before) else panic("the clocks jump over a time that's skipped")
      (jump, jump)
    }
  }
}
