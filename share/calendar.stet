// Days are counted as numbers, so that the deadline's arithmetic is plain arithmetic.
import time

pub type Day = time.DayNumber

// The time zones in which vouchers are issued. A day ends at midnight in the office's.
pub table Zone | title: Str      | tz_name: Str {
  eastern      | "Eastern time"  | "America/New_York"
  central      | "Central time"  | "America/Chicago"
  mountain     | "Mountain time" | "America/Denver"
  arizona      | "Arizona time"  | "America/Phoenix"
  pacific      | "Pacific time"  | "America/Los_Angeles"
  alaska       | "Alaska time"   | "America/Anchorage"
  hawaii       | "Hawaii time"   | "Pacific/Honolulu"
  atlantic     | "Atlantic time" | "America/Puerto_Rico"
  chamorro     | "Chamorro time" | "Pacific/Guam"
}
