// Rounds hours to whole minutes, from a semester's JSON to the JSON that's written for it.
import ./cases { Merged, merged, partner, proposal, sky, target }

// Merges a semester with one partner and one proposal. Each figure is in hours.
fn merge_one(available: Str, targets: [Str], minimum: Str = "null") -> Merged {
  only = proposal("p", targets.map(hours => target("t", hours)), minimum)
  merged(sky(available, [partner("A", [only])]))
}

// `booked` has the minutes for each target.
fn expect_accepted(program: Merged, booked: [Int], available: Int) {
  total = booked.sum()
  turn = program.decisions[0]
  expect program.turns() == ["p accepted, found {total}, got {total}"]
  expect turn.requested_minutes == total and turn.minimum_minutes == total
  expect turn.minutes_by_target() == booked
  expect program.entitled() == [available]
  expect program.remaining() == [available - total] and program.idle() == available - total
}

fn expect_rejected(program: Merged, requested: Int, available: Int) {
  turn = program.decisions[0]
  expect program.turns()
    == ["p rejected, found {available}, got 0 (sky: {requested} wanted, {available} left)"]
  expect turn.requested_minutes == requested and turn.minimum_minutes == requested
  expect turn.bookings.is_empty()
  expect program.entitled() == [available]
  expect program.remaining() == [available] and program.idle() == available
}

test "a minimum that a script summed from the targets isn't above them" {
  expect_accepted(
    merge_one("1", ["0.1", "0.2"], minimum: "0.30000000000000004"),
    [6, 12],
    available: 60,
  )
  expect merge_one("1", ["0.1", "0.2"], minimum: "0.301") fails :minimum_above_request("p")
}

test "a target's last digit doesn't ask for another minute" {
  expect_accepted(merge_one("0.3", ["0.30000000000000004"]), [18], available: 18)
}

test "a region's last digit doesn't lose it a minute" {
  expect_accepted(merge_one("0.7999999999999999", ["0.8"]), [48], available: 48)
}

test "a minimum's last digit doesn't cost a proposal its partial grant" {
  program = merge_one("0.3", ["1"], minimum: "0.30000000000000004")
  turn = program.decisions[0]
  expect program.turns() == ["p partial, found 18, got 18 (sky: 60 wanted, 18 left)"]
  expect turn.requested_minutes == 60 and turn.minimum_minutes == 18
  expect turn.minutes_by_target() == [18]
  expect program.entitled() == [18] and program.remaining() == [0] and program.idle() == 0
}

test "hours that are 0.72 milliseconds off a minute are that minute" {
  expect_accepted(merge_one("0.9999998", ["1.0000002"]), [60], available: 60)
}

test "hours that are 1.08 milliseconds off a minute round to the safe side" {
  expect_rejected(merge_one("1", ["1.0000003"]), 61, available: 60)
  expect_rejected(merge_one("0.9999997", ["1"]), 60, available: 59)
}

test "a target of under a millisecond asks for no time" {
  expect_accepted(merge_one("1", ["0.5", "0.0000001"]), [30, 0], available: 60)
  expect merge_one("1", ["0.0000001"]) fails :nothing_requested("p")
}

test "the limit is still a millisecond at a million hours" {
  expect_accepted(merge_one("999999.9999999999", ["1000000"]), [60_000_000], available: 60_000_000)
  expect_rejected(merge_one("999999.999999", ["1000000"]), 60_000_000, available: 59_999_999)
}

test "each target's padding is charged, and counts toward the minimum" {
  half_minutes = List<Str>.filled(600, "0.008333333333333333")
  expect_accepted(merge_one("10", half_minutes, minimum: "10"), List.filled(600, 1), available: 600)
}
