// Trims partial grants to whole blocks, from a semester's JSON to the JSON that's written for it.
import ./cases { Amount, ask, merged, partner, proposal, region, semester_of, sky, target }

fn cut_and_brief() -> List<Text> {
  [partner("A", [ask("A-1", "2", minimum: "1")]), partner("B", [ask("B-1", "0.2")])]
}

test "a cut is trimmed to whole blocks, and a later proposal can have the rest" {
  program = merged(sky("1.7", cut_and_brief(), block: each("30", "30.0", "3e1")))
  expect program.turns() == [
    "A-1 partial, found 102, got 90 (sky: 120 wanted, 102 left)"
      + " (block of 30: 120 wanted, trimmed to 90)",
    "B-1 accepted, found 12, got 12",
  ]
  expect program.idle() == 0
  expect program.remaining() == [-39, 39] and program.forwards() == [-39, 39]
}

test "nothing is trimmed if the block is left out, null or 1" {
  expect merged(sky("1.7", cut_and_brief(), block: each("", "null", "1"))).turns() == [
    "A-1 partial, found 102, got 102 (sky: 120 wanted, 102 left)",
    "B-1 rejected, found 0, got 0 (sky: 12 wanted, 0 left)",
  ]
}

test "a ceiling's cut is trimmed, and the trimmed minutes stay in the partner's room" {
  asks = [ask("A-1", "8", minimum: "2"), ask("A-2", "0.25")]
  program = merged(sky("10", [partner("A", asks), partner("B", [])], overshoot: "15", block: "30"))
  expect program.turns() == [
    "A-1 partial, found 345, got 330 (ceiling: 480 wanted, room 345)"
      + " (block of 30: 480 wanted, trimmed to 330)",
    "A-2 accepted, found 15, got 15",
  ]
  expect program.ceilings() == [345, 345] and program.idle() == 255
  expect program.remaining() == [-45, 300] and program.forwards() == [-172, 172]
}

test "neither a whole request nor a cut that's already whole blocks is trimmed" {
  partners = [partner("A", [ask("A-1", "0.75")]), partner("B", [ask("B-1", "3", minimum: "1")])]
  expect merged(sky("2.75", partners, block: "30")).turns() == [
    "A-1 accepted, found 45, got 45",
    "B-1 partial, found 120, got 120 (sky: 180 wanted, 120 left)",
  ]
}

test "targets are served in order, poorest first, until the trimmed total is used up" {
  east = region("east", [(:bright_poor, "1"), (:dark_steady, "0.75")], ra_to: "180")
  west = region("west", [(:bright_poor, "0.2")], ra_from: "180")
  targets = [target("E1", "2", ra: "90"), target("W1", "1", ra: "270")]
  wide = proposal("A-1", targets, minimum: "1", needs: :bright_poor)
  program = merged(semester_of([east, west], [partner("A", [wide]), partner("B", [])], block: "30"))
  expect program.turns() == [
    "A-1 partial, found 117, got 90 (east: 120 wanted, 105 left) (west: 60 wanted, 12 left)"
      + " (block of 30: 180 wanted, trimmed to 90)",
  ]
  expect program.decisions[0].booked() == ["E1 60 bright/poor", "E1 30 dark/steady"]
  expect program.unbooked.map(region => region.time) == [
    [Amount { moon: "dark", seeing: "steady", minutes: 15 }],
    [Amount { moon: "bright", seeing: "poor", minutes: 12 }],
  ]
}

test "trimmed minutes don't count against a partner's turn" {
  east = region("east", [(:dark_steady, "1.7")], ra_to: "180")
  west = region("west", [(:dark_steady, "2.6")], ra_from: "180")
  partners = [
    partner("A", [ask("A-1", "2", minimum: "1", ra: "90"), ask("A-2", "1", ra: "270")]),
    partner("B", [ask("B-1", "1.6", ra: "270"), ask("B-2", "1", ra: "270")]),
  ]
  program = merged(semester_of([east, west], partners, block: "30"))
  expect program.turns() == [
    "A-1 partial, found 102, got 90 (east: 120 wanted, 102 left)"
      + " (block of 30: 120 wanted, trimmed to 90)",
    "B-1 accepted, found 96, got 96",
    "A-2 accepted, found 60, got 60",
    "B-2 rejected, found 0, got 0 (west: 60 wanted, 0 left)",
  ]
}

test "a block may be a whole day" {
  partners = [partner("A", [ask("A-1", "60", minimum: "10")]), partner("B", [])]
  expect merged(sky("50", partners, block: "1440")).turns() == [
    "A-1 partial, found 3000, got 2880 (sky: 3600 wanted, 3000 left)"
      + " (block of 1440: 3600 wanted, trimmed to 2880)",
  ]
}

test "a proposal that's trimmed under its minimum is rejected, and its partner goes again" {
  partners = [
    partner("A", [ask("A-1", "2", minimum: "1.6"), ask("A-2", "1.7")]),
    partner("B", [ask("B-1", "0.2")]),
  ]
  expect merged(sky("1.7", partners, block: "30")).turns() == [
    "A-1 rejected, found 102, got 0 (sky: 120 wanted, 102 left)"
      + " (block of 30: 120 wanted, trimmed to 90)",
    "A-2 accepted, found 102, got 102",
    "B-1 rejected, found 0, got 0 (sky: 12 wanted, 0 left)",
  ]
}

fn twelve_hours(hours_free: Str, minimum: Str) -> Text {
  sky(hours_free, [partner("A", [ask("A-1", "12", minimum)]), partner("B", [])], block: "30")
}

test "a proposal that finds its minimum, and is trimmed under it, is told of the block" {
  program = merged(twelve_hours("11.99", minimum: "11.75"))
  expect program.turns() == [
    "A-1 rejected, found 719, got 0 (sky: 720 wanted, 719 left)"
      + " (block of 30: 720 wanted, trimmed to 690)",
  ]
  expect program.idle() == 719
}

test "a proposal that didn't find its minimum, or found whole blocks, isn't told of the block" {
  expect merged(twelve_hours("11.99", minimum: "")).turns()
    == ["A-1 rejected, found 719, got 0 (sky: 720 wanted, 719 left)"]
  expect merged(twelve_hours("11.5", minimum: "6")).turns()
    == ["A-1 partial, found 690, got 690 (sky: 720 wanted, 690 left)"]
}

test "a proposal that's cut by a stray target, and trimmed to nothing, is told of both" {
  north = region("north", [(:dark_steady, "100")], dec_from: "0")
  targets = [target("T1", "0.4166667", dec: "45"), target("T2", "0.0166667", dec: "-45")]
  partners = [partner("A", [proposal("A-1", targets, minimum: "0")]), partner("B", [])]
  expect merged(semester_of([north], partners, block: "30")).turns() == [
    "A-1 rejected, found 25, got 0 (T2: 1 wanted, 0 left) (block of 30: 26 wanted, trimmed to 0)",
  ]
}

test "shortages list a stray target, then a region, then the ceiling, and last the block" {
  north = region("north", [(:dark_steady, "10")], dec_from: "0")
  targets = [target("T1", "12", dec: "45"), target("T2", "1", dec: "-45")]
  partners = [partner("A", [proposal("A-1", targets, minimum: "2")]), partner("B", [])]
  program = merged(semester_of([north], partners, overshoot: "15", block: "30"))
  expect program.turns() == [
    "A-1 partial, found 345, got 330 (T2: 60 wanted, 0 left) (north: 720 wanted, 600 left)"
      + " (ceiling: 780 wanted, room 345) (block of 30: 780 wanted, trimmed to 330)",
  ]
  expect program.forwards() == [-165, 165] and program.idle() == 270
}
