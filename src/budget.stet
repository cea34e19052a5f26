// Works out how much of the cap is spare, in this billing month and the next.
import tzdata
import zone { Zone }
import ./calendar { Calendar, Dates }
import ./connection { Connection }
import ./household { Estimate }
import ./outlook { Outlook }
import ./report { Report, are_in_order, reports_during }
import ./slot { Slot, total_metered_bytes }
import ./span { Span, Spans }
import ./units { ByteCount, Second, Speed }

part proofs/budget

pub type Month {
  pub readonly span: Span,
  pub readonly metered: Spans,
  pub readonly unreported: Spans,  // the metered seconds that no report covers, past or future
  pub readonly cap_bytes: ByteCount,
  pub readonly used_bytes: Size,       // what the router has reported in metered hours
  pub readonly household_bytes: Size,  // what the household is expected to use in the rest of them
  pub readonly margin_bytes: ByteCount,
}
  claim every time: Int {
    if @unreported.has(time) { @metered.has(time) }
  }

// The month runs from the first date's local midnight to the end's, and meters no other time.
pub spec fn Month.runs_over(self, dates: Dates, zone: Zone) -> Bool {
  @span.start == zone.start_of_day(dates.first).seconds()
    and @span.end == zone.start_of_day(dates.end).seconds()
    and every time: Int {
      if @metered.has(time) { @span.has(time) }
    }
}

// The month has the owner's cap and margin, charges each report once for its metered seconds, and
// takes all the other metered seconds as unreported.
pub spec fn Month.accounts_for(self, connection: Connection, reports: [Report]) -> Bool {
  @cap_bytes == connection.cap_bytes
    and @margin_bytes == connection.margin_bytes
    and @used_bytes == total_charge(reports, @metered, connection.line_bytes_per_second)
    and every time: Int {
      @unreported.has(time) == (@metered.has(time) and not is_reported(reports, time))
    }
}

spec fn total_charge(reports: [Report], metered: Spans, line_speed: Int) -> Int {
  reports.sum(report => report.charge(metered.seconds_in(report.span), line_speed))
}

spec fn is_reported(reports: [Report], time: Int) -> Bool {
  any report in reports { report.span.has(time) }
}

fn Month.new(
  dates: Dates,
  connection: Connection,
  calendar: Calendar,
  reports: [Report],
  slots: [Slot],
  weekdays: [Estimate],
  now: Second,
) -> Month {
  claim result.runs_over(dates, calendar.zone)
  claim if are_in_order(reports) { result.accounts_for(connection, reports) }

  span = calendar.span_of(dates)
  metered = calendar.metered(dates)
  during = reports_during(reports, span)
  proof others_are_unmetered(reports, span, metered, connection.line_bytes_per_second)
  Month {
    span,
    metered,
    unreported: without_reported(metered, during),
    cap_bytes: connection.cap_bytes,
    used_bytes: reported_bytes(during, metered, connection.line_bytes_per_second),
    household_bytes: dates.list().sum(date => {
      day = household.observe(calendar, reports, slots, connection.line_bytes_per_second, date, now)
      day.unreported_bytes(weekdays[date.weekday() - 1].bytes)
    }),
    margin_bytes: connection.margin_bytes,
  }
}

fn reported_bytes(reports: [Report], metered: Spans, line_speed: Speed) -> Size {
  claim result == total_charge(reports, metered, line_speed)

  reports.sum(report => report.most_bytes_in(metered.overlap(report.span), line_speed))
}

fn without_reported(metered: Spans, reports: [Report]) -> Spans {
  claim every time: Int {
    result.has(time) == (metered.has(time) and not is_reported(reports, time))
  }

  var rest = copy metered
  for report in reports { rest.remove(report.span) }

  rest
}

// This is negative if the household alone is on course to pass the cap.
pub fn Month.spare_bytes(self) -> Int {
  @cap_bytes - @used_bytes - @household_bytes - @margin_bytes
}

// Returns what's spare once these slots have run. Where the router has reported a slot's time, its
// bytes are in `used_bytes` already.
pub fn Month.bytes_left_after(self, slots: [Slot]) -> Int {
  @spare_bytes() - total_metered_bytes(slots, @unreported)
}

pub data Budget { weekdays: List<Estimate>, months: [Month; 2], outlook: Outlook }

// The reports have to be in order, and not overlap. No report reaches a slot that isn't fixed.
pub fn Budget.new(connection: Connection, reports: [Report], fixed: [Slot], now: Second) -> Budget {
  // The months are the billing month that it's now by the owner's clock, and the one after it.
  claim tzdata.load(connection.time_zone) is some(zone) and any this: Dates {
    this.is_billing_month(connection.reset_day)
      and this.first <= zone.to_local(Moment.from_seconds(now)).date < this.end
      and result.months[0].runs_over(this, zone)
      and any next: Dates {
        next.is_billing_month(connection.reset_day)
          and next.first == this.end
          and result.months[1].runs_over(next, zone)
      }
  }

  claim if are_in_order(reports) {
    every month in result.months { month.accounts_for(connection, reports) }
  }

  calendar = Calendar(connection)
  weekdays = household.estimates(
    calendar, reports, connection.line_bytes_per_second, connection.household_daily_bytes, now,
  )
  this_month = calendar.month_of(calendar.date_at(now))
  next_month = calendar.month_of(this_month.end)
  slots = fixed.sorted_by(slot => slot.span.start)
  months = [
    Month(this_month, connection, calendar, reports, slots, weekdays, now),
    Month(next_month, connection, calendar, reports, slots, weekdays, now),
  ]

  later = Dates { first: next_month.first, end: calendar.month_of(next_month.end).end }
  outlook = Outlook { next_month: months[1].span, free: calendar.free(later) }
  Budget { weekdays, months, outlook }
}
