// Applies ceilings and carries, from a semester's JSON to the JSON that's written for it.
import telescope/semester { Problem }
import ./cases { ask, merged, partner, proposal, region, semester_of, sky, target }

fn large_and_small() -> List<Text> {
  [partner("A", [ask("A-1", "8", minimum: "2")]), partner("B", [ask("B-1", "4")])]
}

test "with no overshoot, a large proposal goes past its share, and the debt is carried forward" {
  program = merged(sky("10", large_and_small()))
  expect program.turns() == [
    "A-1 accepted, found 480, got 480",
    "B-1 rejected, found 120, got 0 (sky: 240 wanted, 120 left)",
  ]
  expect program.ceilings() == [none, none]
  expect program.remaining() == [-180, 300] and program.forwards() == [-240, 240]
}

test "carried minutes decide the turns, and a tie goes to the larger share" {
  program = merged(sky("4", [
    partner("A", [ask("A-1", "2")], share: "3", carried: "-45"),
    partner("B", [ask("B-1", "1"), ask("B-2", "1"), ask("B-3", "1")], carried: "45"),
  ]))
  expect program.turns() == [
    "B-1 accepted, found 60, got 60",
    "A-1 accepted, found 120, got 120",
    "B-2 accepted, found 60, got 60",
    "B-3 rejected, found 0, got 0 (sky: 60 wanted, 0 left)",
  ]
  expect program.entitled() == [180, 60] and program.idle() == 0
  expect program.remaining() == [15, -15] and program.forwards() == [15, -15]
}

test "a ceiling cuts a large proposal, and leaves time for another partner's small one" {
  program = merged(sky("10", large_and_small(), overshoot: "10"))
  expect program.turns() == [
    "A-1 partial, found 330, got 330 (ceiling: 480 wanted, room 330)",
    "B-1 accepted, found 240, got 240",
  ]
  expect program.ceilings() == [330, 330] and program.idle() == 30
  expect program.remaining() == [-30, 60] and program.forwards() == [-45, 45]
}

test "a smaller proposal may fit after a larger one, and one with no room is rejected" {
  asks = [ask("A-1", "6"), ask("A-2", "5"), ask("A-3", "1", minimum: "0")]
  program = merged(sky("10", [partner("A", asks), partner("B", [])], overshoot: "0"))
  expect program.turns() == [
    "A-1 rejected, found 300, got 0 (ceiling: 360 wanted, room 300)",
    "A-2 accepted, found 300, got 300",
    "A-3 rejected, found 0, got 0 (ceiling: 60 wanted, room 0)",
  ]
  expect program.idle() == 300 and program.forwards() == [-150, 150]
}

test "targets are served in order across regions, poorest first, until the room is used up" {
  east = region("east", [(:bright_poor, "1"), (:dark_steady, "5")], ra_to: "180")
  west = region("west", [(:bright_poor, "1")], ra_from: "180")
  targets = [target("E1", "2", ra: "90"), target("W1", "2", ra: "270"), target("E2", "2", ra: "90")]
  wide = proposal("A-1", targets, minimum: "1", needs: :bright_poor)
  partners = [partner("A", [wide]), partner("B", [])]
  program = merged(semester_of([east, west], partners, overshoot: "0"))
  expect program.ceilings() == [210, 210]
  expect program.turns() == [
    "A-1 partial, found 210, got 210 (west: 120 wanted, 60 left) (ceiling: 360 wanted, room 210)",
  ]
  expect program.decisions[0].booked()
    == ["E1 60 bright/poor", "E1 60 dark/steady", "W1 60 bright/poor", "E2 30 dark/steady"]
}

fn owing_and_owed(debt: Int) -> Text {
  owing = partner("A", [ask("A-1", "1", minimum: "0")], carried: "{-debt}")
  owed = partner("B", [ask("B-1", "9")], carried: "{debt}")
  sky("10", [owing, owed], overshoot: "10")
}

test "a large debt costs a partner its overshoot and its turn, but not its entitlement" {
  program = merged(owing_and_owed(400))
  expect program.turns() == ["B-1 accepted, found 540, got 540", "A-1 accepted, found 60, got 60"]
  expect program.ceilings() == [300, 770] and program.idle() == 0
  expect program.remaining() == [-160, 160] and program.forwards() == [-160, 160]
}

test "a small debt only costs a partner some of its overshoot" {
  expect merged(owing_and_owed(20)).ceilings() == [308, 352]
}

test "an overshoot, a block and carries may be in quotes, and a null overshoot is the semester's" {
  owing = partner("A", [ask("A-1", "8", minimum: "2")], carried: `"-20"`, overshoot: "null")
  owed = partner("B", [], carried: `"20"`)
  program = merged(sky("10", [owing, owed], overshoot: `"10"`, block: `"30"`))
  expect program.turns() == [
    "A-1 partial, found 308, got 300 (ceiling: 480 wanted, room 308)"
      + " (block of 30: 480 wanted, trimmed to 300)",
  ]
  expect program.ceilings() == [308, 352] and program.forwards() == [-170, 170]
}

test "a debt is repaid when the partner that's owed asks for the time" {
  owing = partner("A", [ask("A-1", "100", minimum: "1")], carried: "-3000")
  owed = partner("B", [ask("B-1", "100", minimum: "1")], carried: "3000")
  program = merged(sky("100", [owing, owed], overshoot: "10"))
  expect program.turns() == [
    "B-1 accepted, found 6000, got 6000",
    "A-1 rejected, found 0, got 0 (sky: 6000 wanted, 0 left) (ceiling: 6000 wanted, room 3000)",
  ]
  expect program.ceilings() == [3_000, 6_600] and program.forwards() == [0, 0]
}

test "a partner may have its own overshoot, and a proposal may be short of both sky and room" {
  partners = [
    partner("A", [ask("A-1", "1", minimum: "0")]),
    partner("B", [ask("B-1", "1", minimum: "0")]),
    partner("C", [ask("C-1", "1", minimum: "0")], share: "2", overshoot: "0"),
  ]
  program = merged(sky("1.7", partners, overshoot: "10"))
  expect program.entitled() == [26, 25, 51] and program.ceilings() == [28, 27, 51]
  expect program.turns() == [
    "C-1 partial, found 51, got 51 (ceiling: 60 wanted, room 51)",
    "A-1 partial, found 28, got 28 (sky: 60 wanted, 51 left) (ceiling: 60 wanted, room 28)",
    "B-1 partial, found 23, got 23 (sky: 60 wanted, 23 left) (ceiling: 60 wanted, room 27)",
  ]
  expect program.forwards() == [-2, 2, 0]
}

test "the largest carries and overshoot are merged" {
  partners = [partner("A", [], carried: "60000000"), partner("B", [], carried: "-60000000")]
  expect merged(sky("10", partners, overshoot: "1000")).ceilings() == [660_003_300, 300]
}

test "a partner whose debt grows each semester still gets its entitlement" {
  var owed = 0
  for (ceiling, forward) in [(3_300, 1_650), (3_000, 3_150), (3_000, 4_650)] {
    keen = partner("A", [ask("A-1", "100", minimum: "1")], carried: "{-owed}")
    program = merged(sky("100", [keen, partner("B", [], carried: "{owed}")], overshoot: "10"))
    expect program.decisions[0].accepted_minutes == ceiling and program.ceilings()[0] == ceiling
    expect program.forwards() == [-forward, forward]
    owed = program.forwards()[1]
  }
}

test "a partner can only leave once its carry is moved to the others, as README.md shows" {
  unmoved = [partner("Canada", [], carried: "-45"), partner("Chile", [], carried: "-15")]
  expect merged(sky("10", unmoved)) fails Problem.unbalanced_carries(-60)
  moved = [partner("Canada", [], carried: "-15"), partner("Chile", [], carried: "15")]
  expect merged(sky("10", moved)).forwards() == [-15, 15]
}
