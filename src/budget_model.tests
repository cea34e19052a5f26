// Compares the budget with a slow model that's written from NOTES.md. The model goes through time
// ten minutes at a step, and has to share no code with the calendar, the estimates or the budget.
import time { TimeOfDay }
import ./budget { Budget }
import ./connection { Connection, FreeHours }
import ./report { Report }
import ./samples { march }
import ./slot { Slot }
import ./span { Span }

const tick = 600

// None of these changes its clocks. calendar.tests has zones that do.
table Place | zone: Str        | seconds_ahead: Int {
  utc       | "UTC"            | 0
  kolkata   | "Asia/Kolkata"   | 19_800
  bogota    | "America/Bogota" | -18_000
}

// Dates are counted as `march` counts them. These are the firsts of January to August 2027.
const firsts: List<Int> = [-58, -27, 1, 32, 62, 93, 123, 154]

type Model {
  place: Place,
  connection: Connection,
  reports: List<Report>,
  slots: List<Slot>,
  now: Int,
}

fn ticks(start: Int, end: Int) -> List<Int> {
  List.filled_by(max(end - start, 0) / tick, index => start + index * tick)
}

fn Model.midnight(self, date: Int) -> Int { march(date) - @place.seconds_ahead }

fn Model.today(self) -> Int { (@now - @midnight(1)).floor_div(86_400) + 1 }

// Returns the date on which this billing month began, and those on which the later ones do.
fn Model.resets(self) -> List<Int> {
  dates = List.filled_by(firsts.size - 1, month => {
    min(firsts[month] + @connection.reset_day, firsts[month + 1]) - 1
  })

  dates[dates.count(date => date <= @today()) - 1..]
}

fn Model.is_metered(self, second: Int) -> Bool {
  free = @connection.free_hours else return true
  hour = (second + @place.seconds_ahead) / 3600
  (hour - free.from.hour).floor_mod(24) >= (Int(free.to.hour) - free.from.hour).floor_mod(24)
}

fn Model.metered_seconds(self, start: Int, end: Int) -> Int {
  ticks(start, end).count(second => @is_metered(second)) * tick
}

// Returns how many of the report's seconds are metered, on the dates from `first` up to `end`.
fn Model.metered_part(self, report: Report, first: Int, end: Int) -> Int {
  @metered_seconds(max(report.span.start, @midnight(first)), min(report.span.end, @midnight(end)))
}

fn length(report: Report) -> Int { report.span.end - report.span.start }

// Returns the fastest that a report's bytes may have gone.
fn Model.burst_speed(self, report: Report) -> Int {
  max(@connection.line_bytes_per_second, report.bytes.ceil_div(length(report)))
}

fn Model.used_bytes(self, first: Int, end: Int) -> Int {
  @reports.sum(
    report => min(report.bytes, @burst_speed(report) * @metered_part(report, first, end))
  )
}

data Day { metered: Int, reported: Int, household: Int, counts: Bool }

fn could_carry(slots: [Slot], report: Report) -> Int {
  slots.sum(slot => {
    running = ticks(report.span.start, report.span.end)
      .count(second => slot.span.start <= second < slot.span.end)
    min(slot.bytes, slot.speed * running * tick)
  })
}

fn Model.day(self, date: Int, slots: [Slot]) -> Day {
  metered = @metered_seconds(@midnight(date), @midnight(date + 1))
  var reported = 0, household = 0
  for report in @reports {
    seconds = @metered_part(report, date, date + 1)
    if seconds == 0 { continue }
    reported += seconds
    on_any_day = @metered_seconds(report.span.start, report.span.end)
    server_bytes = report.server_bytes else min(report.bytes, could_carry(slots, report))
    charged = min(report.bytes - server_bytes, @burst_speed(report) * on_any_day)
    household += (charged * seconds).ceil_div(on_any_day)
  }

  Day { metered, reported, household, counts: date < @today() and reported * 10 >= metered * 9 }
}

fn weekday(date: Int) -> Int { (date - 1).floor_mod(7) }

fn Model.estimates(self) -> List<Int> {
  dates = List.filled_by(28, ago => @today() - 1 - ago)
  List.filled_by(7, wanted => {
    totals = dates
      .filter(date => weekday(date) == wanted)
      .map(date => @day(date, slots: []))
      .filter(day => day.counts)
      .map(day => (day.household * day.metered).ceil_div(day.reported))
    if totals.is_empty() { return @connection.household_daily_bytes }
    four = totals + List.filled(4 - totals.size, Int(@connection.household_daily_bytes))
    max(totals.sum().ceil_div(totals.size), four.sum().ceil_div(4))
  })
}

fn Model.reserve(self, first: Int, end: Int) -> Int {
  estimates = @estimates()
  var total = 0
  for date in first..end {
    day = @day(date, @slots)
    if day.reported == day.metered { continue }
    estimate = estimates[weekday(date)]
    share = (estimate * (day.metered - day.reported)).ceil_div(day.metered)
    total += if day.counts { share } else { max(share, estimate - day.household) }
  }

  total
}

type Hour = Int where 0 <= it <= 23
type Gap = Int where 0 <= it <= 1000
type Length = Int where 1 <= it <= 6
type Count = Int where 1 <= it <= 100
type Rate = Int where 0 <= it <= 15  // The line's speed is 10.
type KeptSpeed = Int where 0 <= it <= 9

type Marking = nothing | a_third | left_out

// After `gap` ticks of silence, the router sends `count` reports of `length` ticks each.
data Run { gap: Gap, count: Count, length: Length, rate: Rate, marking: Marking }
type Runs = List<Run> where it.size <= 5

fn reports_from(first: Int, runs: [Run]) -> List<Report> {
  var reports = List<Report>(), start = first
  for run in runs {
    start += run.gap * tick
    for index in 0..run.count {
      end = start + run.length * tick
      bytes = run.rate * (end - start) + index
      server_bytes: Int? = match run.marking {
        :nothing => 0
        :a_third => bytes / 3
        :left_out => none
      }

      reports.push(Report { span: Span { start, end }, bytes, server_bytes })
      start = end
    }
  }

  reports
}

type Pause = Int where 0 <= it <= 20
type Pace = Int where 1 <= it <= 10

// A slot of `length` ticks, which ends `gap` ticks before the next one starts.
data Sending { gap: Pause, length: Count, speed: Pace }
type Sendings = List<Sending> where it.size <= 4

fn slots_before(last: Int, sendings: [Sending]) -> List<Slot> {
  var slots = List<Slot>(), start = last
  for sending in sendings {
    start -= (sending.gap + sending.length) * tick

    // Its last second has just one byte.
    slots.push(Slot(start, sending.speed * (sending.length * tick - 1) + 1, sending.speed))
  }

  slots
}

fn o_clock(hour: Hour) -> TimeOfDay { TimeOfDay { hour, minute: 0, second: 0, ms: 0 } }

test "the budget agrees with a model that goes through every ten minutes" (
  place: Place,
  reset_day: time.Day,
  from: Hour,
  to: Hour,
  kept_speed: KeptSpeed,
  runs: Runs,
  sendings: Sendings,
  silence: Gap,
) {
  set_time_limit(120s)
  connection = Connection {
    cap_bytes: 9_000_000,
    line_bytes_per_second: 10,
    time_zone: place.zone,
    reset_day,
    free_hours: if from == to { none } else { FreeHours { from: o_clock(from), to: o_clock(to) } },
    household_daily_bytes: 100_003,
    household_bytes_per_second: kept_speed,
    margin_bytes: 77,
  }

  first = march(-1) + tick
  reports = reports_from(first, runs)
  last = reports.last()?.span.end else first
  slots = slots_before(last, sendings)
  now = last + silence * tick
  model = Model { place, connection, reports, slots, now }
  budget = Budget(connection, reports, slots, now)
  expect budget.weekdays.map(estimate => Int(estimate.bytes)) == model.estimates()
  resets = model.resets()
  for index, month in budget.months {
    (start, end) = (model.midnight(resets[index]), model.midnight(resets[index + 1]))
    used = model.used_bytes(resets[index], resets[index + 1])
    reserve = model.reserve(resets[index], resets[index + 1])
    expect month.span == Span { start, end }
    expect month.used_bytes == used
    expect month.household_bytes == reserve
    expect month.spare_bytes() == 9_000_000 - used - reserve - 77

    reported = Set.of(reports.flat_map(report => ticks(report.span.start, report.span.end)))
    metered = ticks(start, end).filter(second => model.is_metered(second))
    expect month.metered.items.flat_map(span => ticks(span.start, span.end)) == metered
    expect month.unreported.items.flat_map(span => ticks(span.start, span.end))
      == metered.filter(second => not reported.has(second))
  }
}
