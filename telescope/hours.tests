test "a part of a minute is dropped going down, and completed going up" {
  expect minutes_down(0.999) == 59 and minutes_up(0.999) == 60
  expect minutes_down(1.001) == 60 and minutes_up(1.001) == 61
  expect minutes_down(3e-7) == 0 and minutes_up(3e-7) == 1
  expect minutes_down(4.1) == 246 and minutes_up(8.3) == 498
}

test "the ends of the range convert" {
  expect minutes_down(0.0) == 0 and minutes_up(0.0) == 0
  expect minutes_down(1e-300) == 0 and minutes_up(1e-300) == 0
  expect minutes_down(1e6) == 60_000_000 and minutes_up(1e6) == 60_000_000
}

test "whole minutes that a script divided by 60 come back exactly" (minutes: Minutes) {
  hours = F64(minutes) / 60.0
  expect in_hours(minutes) == hours
  expect minutes_down(hours) == minutes and minutes_up(hours) == minutes
}

test "every thousandth of an hour up to 100 rounds as it would in exact arithmetic" {
  for thousandths in 0..=100_000 {
    hours = F64(thousandths) / 1000.0
    expect minutes_down(hours) == thousandths * 60 / 1000
    expect minutes_up(hours) == (thousandths * 60).ceil_div(1000)
  }
}

test "any hours fall between their two roundings, give or take a millisecond" (hours: Hours) {
  expect F64(minutes_down(hours) * 60_000 - 1) / 3_600_000.0 <= hours
  expect hours <= F64(minutes_up(hours) * 60_000 + 1) / 3_600_000.0
  expect minutes_up(hours) - minutes_down(hours) <= 1
}

test "hours that a script added up come to their exact sum" (tenths: List<u8>) {
  var hours = 0.0, minutes = 0
  for count in tenths {
    hours += F64(count) / 10.0
    minutes += Int(count) * 6
  }

  expect minutes_down(hours) == minutes and minutes_up(hours) == minutes
}

test "a minute reaches for a millisecond each way, and not one float further" (minutes: Minutes) {
  if Hours.of(F64(minutes * 60_000 - 1) / 3_600_000.0) is some(earliest) {
    expect minutes_down(earliest) == minutes and minutes_up(earliest) == minutes
    beyond = earliest.nextafter(0.0)
    expect minutes_down(beyond) == minutes - 1 and minutes_up(beyond) == minutes
  }

  if Hours.of(F64(minutes * 60_000 + 1) / 3_600_000.0) is some(latest) {
    expect minutes_down(latest) == minutes and minutes_up(latest) == minutes
    beyond = latest.nextafter(1e6)
    expect minutes_down(beyond) == minutes and minutes_up(beyond) == minutes + 1
  }
}
