import ./units { Second }

// The seconds from `start` up to, but not including, `end`.
pub data Span { start: Second, end: Second } where start <= end

pub fn Span.seconds(self) -> Int { @end - @start }
