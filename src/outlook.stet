// Looks a month further than the plan reaches, to tell which transfers can wait for free hours.
// `can_wait_spec` is the specification, which claims use, and `can_wait` is the code that's proved
// to match it. board.stet and rules.stet apply them to a job and a transfer, under the same names.
import ./span { Span, Spans }
import ./units { Second }

// `free` is the free hours of next month and the one after.
pub data Outlook { next_month: Span, free: Spans }

// A transfer that needs the line for this many seconds can wait if it's due after next month, and
// the free hours before its deadline have that many, in one stretch unless it can pause.
pub spec fn Outlook.can_wait_spec(self, seconds: Int, deadline: Second, can_pause: Bool) -> Bool {
  deadline > @next_month.end
    and if can_pause {
      @free.seconds_in(Span { start: @next_month.start, end: deadline }) >= seconds
    } else {
      any stretch in @free.items {
        max(stretch.start, @next_month.start) + seconds <= min(stretch.end, deadline)
      }
    }
}

pub fn Outlook.can_wait(self, seconds: Int, deadline: Second, can_pause: Bool) -> Bool {
  require seconds > 0
  claim result == @can_wait_spec(seconds, deadline, can_pause)

  if deadline <= @next_month.end { return false }
  in_time = Span { start: @next_month.start, end: deadline }
  if can_pause { return @free.overlap(in_time) >= seconds }
  @free.items.any(stretch => stretch.overlap(in_time) >= seconds)
}
