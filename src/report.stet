import ./slot { Slot }
import ./span { Span }
import ./units { ByteCount, Speed, hour, max_speed, minute }

// A report is short enough to tell day from night, and long enough that a month of them is small.
pub const shortest = minute
pub const longest = hour

// What the router saw during a span. `bytes` is all the traffic, including `server_bytes`, which is
// none if the router didn't say.
pub data Report { span: Span, bytes: ByteCount, server_bytes: ByteCount? }
  where shortest <= span.seconds() <= longest
    and (server_bytes else 0) <= bytes <= max_speed * span.seconds()

// Returns the traffic that wasn't the server's. Unless the router said how much that was, it's all
// that the slots could carry. They have to be in order, and not overlap.
pub fn Report.household_bytes(self, slots: [Slot]) -> Size {
  if @server_bytes is some(marked) { return @bytes - marked }
  first = slots.partition_point(slot => slot.span.end <= @span.start)
  during = slots[first..slots.partition_point(slot => slot.span.start < @span.end)]
  @bytes - min(@bytes, during.sum(slot => slot.most_bytes_in(@span)))
}

// What a report is charged for some of its seconds: all that they could have carried.
pub spec fn Report.charge(self, seconds: Int, line_speed: Int) -> Int {
  min(@bytes, seconds * max(line_speed, @bytes.ceil_div(@span.end - @span.start)))
}

// Returns the most that can have been sent in some of this report's seconds. A report doesn't say
// when its bytes went, so one that's partly metered is taken at its worst.
pub fn Report.most_bytes_in(self, seconds: Size, line_speed: Speed) -> Size {
  claim result == @charge(seconds, line_speed)

  // It's never too little, whether the bytes went in one burst or at a steady rate.
  claim min(@bytes, seconds * line_speed) <= result <= @bytes
  claim result * @span.seconds() >= @bytes * min(seconds, @span.seconds())

  // The line may be faster than the owner said.
  speed = max(line_speed, @bytes.ceil_div(@span.seconds()))
  prove speed * @span.seconds() >= @bytes
  min(@bytes, seconds * speed)
}

pub spec fn Report.reaches_into(self, span: Span) -> Bool {
  span.start < @span.end and @span.start < span.end
}

pub spec fn are_in_order(reports: [Report]) -> Bool {
  every j in 0..reports.size {
    every i in 0..j { reports[i].span.end <= reports[j].span.start }
  }
}

// Returns the reports that reach into `span`, given reports that are in order and don't overlap.
pub fn reports_during(reports: [Report], span: Span) -> [Report] {
  claim if are_in_order(reports) {
    result == reports.filter(report => report.reaches_into(span))
  }

  first = reports.partition_point(report => report.span.end <= span.start)
  reports[first..reports.partition_point(report => report.span.start < span.end)]
}
