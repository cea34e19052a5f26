// Looks a month further than the plan reaches, to tell which transfers can wait for free hours.
import ./span { Span, Spans }
import ./units { Second }

// `free` is the free hours of next month and the one after.
pub data Outlook { next_month: Span, free: Spans }

// Returns whether a transfer that needs the line for this many seconds can wait.
pub fn Outlook.lets_wait(self, seconds: Int, deadline: Second, can_pause: Bool) -> Bool {
  if deadline <= @next_month.end { return false }
  in_time = Span { start: @next_month.start, end: deadline }
  if can_pause { return @free.overlap(in_time) >= seconds }
  @free.items.any(stretch => stretch.overlap(in_time) >= seconds)
}
