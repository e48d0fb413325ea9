// Turns hours into whole minutes. Round time that's available down, so that it can't be
// overbooked, and time that's needed up, so that nobody gets less than they said.

pub module

must not panic

import ./budget { Minutes, max_hours }

pub type Hours = F64 where 0.0 <= it <= 1_000_000.0, "must be from 0 to 1,000,000 hours"

// Both directions compare in hours. Multiplying instead would lose a minute of 4.1 hours, which as
// a float comes to 245.99999999999997 minutes.

pub fn minutes_down(hours: Hours) -> Minutes {
  claim in_hours(result) <= hours < in_hours(result + 1)

  nearest = nearest_minutes(hours)
  if in_hours(nearest) > hours { nearest - 1 } else { nearest }
}

pub fn minutes_up(hours: Hours) -> Minutes {
  claim in_hours(result - 1) < hours <= in_hours(result)

  nearest = nearest_minutes(hours)
  if in_hours(nearest) < hours { nearest + 1 } else { nearest }
}

pub fn in_hours(minutes: Int) -> F64 {
  claim if 0 <= minutes <= max_hours * 60 { (result * 60.0 - F64(minutes)).abs() <= 1e-6 }

  F64(minutes) / 60.0
}

fn nearest_minutes(hours: Hours) -> Minutes {
  claim (F64(result) - hours * 60.0).abs() <= 0.51

  (hours * 60.0).round().to_int(0, max_hours * 60) else panic("Hours and Minutes have one range")
}
