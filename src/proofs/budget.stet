part of budget

// The reports that don't reach into a month have none of its metered seconds.
proof fn others_are_unmetered(reports: [Report], span: Span, metered: Spans, speed: Int) {
  require every time: Int {
    if metered.has(time) { span.has(time) }
  }

  spec during = reports.filter(report => report.reaches_into(span))
  claim total_charge(during, metered, speed) == total_charge(reports, metered, speed)
  claim every time: Int {
    if metered.has(time) { is_reported(during, time) == is_reported(reports, time) }
  }

  prove every report in reports {
    report.reaches_into(span) or metered.seconds_in(report.span) == 0
  }
}
