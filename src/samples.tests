// Sample values for the tests that need no server.
import time { TimeOfDay }
import ./board { Allowance, Terms }
import ./connection { Connection, FreeHours }
import ./outlook { Outlook }
import ./report { Report }
import ./span { Span, Spans }
import ./units { Second, Speed, day, hour }

// Returns a time that's counted from the start of Monday 2027-03-01, in UTC.
pub fn march(date: Int, hours: Int = 0) -> Second {
  1_803_859_200 + (date - 1) * day + hours * hour
}

// Returns the time of day that's this many minutes after midnight.
pub fn at_minute(minutes: Int) -> TimeOfDay {
  TimeOfDay { hour: minutes / 60, minute: minutes % 60, second: 0, ms: 0 }
}

// The hours from midnight to six are free, which leaves 18 that are metered.
pub fn sample_connection() -> Connection {
  Connection {
    cap_bytes: 100_000,
    line_bytes_per_second: 10,
    time_zone: "UTC",
    free_hours: FreeHours { from: at_minute(0), to: at_minute(6 * 60) },
    household_daily_bytes: 1800,
  }
}

// Returns a report for each of a date's hours from `from` up to `to`.
pub fn hourly(date: Int, from: Int, to: Int, bytes: Int, server_bytes: Int = 0) -> List<Report> {
  List.filled_by(to - from, index => {
    start = march(date, from + index)
    Report { span: Span { start, end: start + hour }, bytes, server_bytes }
  })
}

// With no free hours ahead, no job can wait.
pub fn bleak_outlook() -> Outlook {
  Outlook { next_month: Span { start: 20, end: 40 }, free: Spans.of(Span { start: 0, end: 0 }) }
}

// Adds a third month to `small_terms`, in which seconds 42 to 47 are free.
pub fn small_outlook() -> Outlook {
  var free = Spans.of(Span { start: 24, end: 48 })
  free.remove(Span { start: 30, end: 42 })
  Outlook { ..bleak_outlook(), free }
}

// Two tiny months of 20 seconds each. Seconds 0 to 8 and 24 to 29 are free.
pub fn small_terms(
  this_month: Size,
  next_month: Size,
  speed: Speed = 10,
  take outlook: Outlook = bleak_outlook(),
) -> Terms {
  var later = Spans.of(Span { start: 20, end: 40 })
  later.remove(Span { start: 24, end: 30 })
  Terms(
    Span { start: 0, end: 40 },
    20,
    speed,
    [
      Allowance { metered: Spans.of(Span { start: 9, end: 20 }), bytes: this_month },
      Allowance { metered: later, bytes: next_month },
    ],
    outlook,
  )
}

pub fn is_free(second: Int) -> Bool { second <= 8 or 24 <= second <= 29 }
