import json { Json }
import time { TimeOfDay }
import ./units { ByteCount, Speed }

// The provider's unmetered hours, by the local clock. They run past midnight if `to` is earlier.
pub data FreeHours { from: TimeOfDay, to: TimeOfDay }
  where from != to, "can't start and end at the same time"

// The provider's terms, and what the owner holds back for the household.
pub data Connection {
  cap_bytes: ByteCount,
  line_bytes_per_second: Speed,
  time_zone: Text,
  reset_day: time.Day = 1,  // A month that's too short resets on its last day.
  free_hours: FreeHours? = none,
  // A guess. In a weekday's estimate, it stands in for each of the last four weeks that has no day
  // that counts, unless it would lower the mean.
  household_daily_bytes: ByteCount,
  household_bytes_per_second: ByteCount = 0,
  margin_bytes: ByteCount = 0,  // held back each month, on top of the estimate
}
  where household_bytes_per_second < line_bytes_per_second,
    "household_bytes_per_second has to be less than line_bytes_per_second"

pub Connection is Json

// Returns the speed that's left for transfers.
pub fn Connection.transfer_speed(self) -> Speed {
  @line_bytes_per_second - @household_bytes_per_second
}
