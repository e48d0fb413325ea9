// Turns hours into whole minutes. Round time that's available down, so that it can't be
// overbooked, and time that's needed up, so that nobody gets less than they said. Either way,
// hours within a millisecond of a whole minute are that minute, since a script that adds 0.1 and
// 0.2 gets 0.30000000000000004.

pub module

must not panic

import ./budget { Minutes, max_hours }

pub type Hours = F64 where 0.0 <= it <= 1_000_000.0, "must be from 0 to 1,000,000 hours"

const tolerance_ms = 1

// Both directions compare in hours. Multiplying the figure instead would round it a second time,
// which could carry it across the limit.

pub fn minutes_down(hours: Hours) -> Minutes {
  claim ms_before(result) <= hours < ms_before(result + 1)

  // It never makes up more than a millisecond. The 0.002 allows for floats at a million hours.
  claim F64(result * 60_000) - hours * 3_600_000.0 <= 1.002

  nearest = nearest_minutes(hours)
  if hours < offset_hours(nearest, -tolerance_ms) { nearest - 1 } else { nearest }
}

pub fn minutes_up(hours: Hours) -> Minutes {
  claim ms_after(result - 1) < hours <= ms_after(result)

  // It never takes away more than a millisecond, with the same allowance for floats.
  claim hours * 3_600_000.0 - F64(result * 60_000) <= 1.002

  nearest = nearest_minutes(hours)
  if hours > offset_hours(nearest, tolerance_ms) { nearest + 1 } else { nearest }
}

// Hours within a millisecond of a whole minute are that minute, whichever way they're rounded.
pub proof fn near_a_minute_is_that_minute(hours: Hours, minutes: Minutes) {
  require ms_before(minutes) <= hours <= ms_after(minutes)

  claim minutes_down(hours) == minutes and minutes_up(hours) == minutes
}

// A millisecond before and after a whole minute, each as the nearest float of hours.
spec fn ms_before(minutes: Int) -> F64 { F64(minutes * 60_000 - 1) / 3_600_000.0 }
spec fn ms_after(minutes: Int) -> F64 { F64(minutes * 60_000 + 1) / 3_600_000.0 }

pub fn in_hours(minutes: Int) -> F64 {
  claim if 0 <= minutes <= max_hours * 60 { (result * 60.0 - F64(minutes)).abs() <= 1e-6 }

  F64(minutes) / 60.0
}

fn offset_hours(minutes: Minutes, offset_ms: i32) -> F64 {
  F64(minutes * 60_000 + offset_ms) / 3_600_000.0
}

fn nearest_minutes(hours: Hours) -> Minutes {
  claim (F64(result) - hours * 60.0).abs() <= 0.51

  (hours * 60.0).round().to_int(0, max_hours * 60) else panic("Hours and Minutes have one range")
}
