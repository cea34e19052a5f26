// The quantities that the service counts in. Their limits are far beyond any home line, and keep
// each number that a caller sends exact in JavaScript, and each month's totals inside an Int.
import time

pub const max_bytes = 1_000_000_000_000_000  // a petabyte
pub const max_speed = 12_500_000_000         // 100 Gbit/s

pub type ByteCount = Int where 0 <= it <= max_bytes
pub type TransferSize = Int where 1 <= it <= max_bytes
pub type Speed = Int where 1 <= it <= max_speed  // in bytes per second

// A time, in whole seconds since 1970.
pub type Second = Int where time.min_millis / 1000 <= it <= time.max_millis / 1000

pub const minute = 60
pub const hour = 60 * minute
pub const day = 24 * hour

// Returns the time as replies show it. Unlike a Moment's, its text has no fraction of a second.
pub fn timestamp(second: Second) -> time.Timestamp {
  time.Timestamp.of(Moment.from_seconds(second))
}
