// Holds partners to their shares, from a semester's JSON to the JSON that's written for it.
import json { Json }
import telescope
import ./input
import ./output

// The parts of the output that these tests read.
data Merged is Json { decisions: List<Turn>, balances: List<Account>, unbooked: List<Place> }
data Place { time: List<Amount> }
data Amount { moon: Text, seeing: Text, minutes: Int }
data Booking { target: Text, time: List<Amount> }
data Lack { region: Text?, wanted_minutes: Int, room_minutes: Int?, left: List<Amount> }

data Account {
  entitled_minutes: Int,
  ceiling_minutes: Int?,
  balance_minutes: Int,
  carry_forward_minutes: Int,
}

data Turn {
  proposal: Text,
  verdict: Text,
  found_minutes: Int,
  accepted_minutes: Int,
  bookings: List<Booking>,
  shortages: List<Lack>,
}

fn merged(source: Str) -> Merged {
  semester = input.read_semester(source)
  json.decode<Merged>(output.write(semester, telescope.merge(semester)))
}

fn total(time: [Amount]) -> Int { time.sum(amount => amount.minutes) }

fn Lack.text(self) -> Text {
  if @room_minutes is some(room) { return "ceiling: {@wanted_minutes} wanted, room {room}" }
  "{@region else "-"}: {@wanted_minutes} wanted, {total(@left)} left"
}

fn Merged.turns(self) -> List<Text> {
  @decisions.map(turn => {
    lacks = turn.shortages.map(lack => " ({lack.text()})").join("")
    "{turn.proposal} {turn.verdict}, found {turn.found_minutes}, got {turn.accepted_minutes}{lacks}"
  })
}

fn Merged.entitled(self) -> List<Int> { @balances.map(each => each.entitled_minutes) }
fn Merged.ceilings(self) -> List<Int?> { @balances.map(each => each.ceiling_minutes) }
fn Merged.remaining(self) -> List<Int> { @balances.map(each => each.balance_minutes) }
fn Merged.forwards(self) -> List<Int> { @balances.map(each => each.carry_forward_minutes) }
fn Merged.idle(self) -> Int { @unbooked.sum(region => total(region.time)) }

// Writes a JSON object, leaving out the members that have no value.
fn object(members: [(Str, Str)]) -> Text {
  given = members.filter(((_, value)) => value != "")
  "\{" + given.map(((name, value)) => "\"{name}\": {value}").join(", ") + "}"
}

fn array(items: [Text]) -> Text { "[{items.join(", ")}]" }

// A proposal with one target, which needs dark and steady time.
fn ask(name: Str, hours: Str, minimum: Str = "") -> Text {
  object([
    ("name", json.quote(name)),
    ("moon", `"dark"`),
    ("seeing", `"steady"`),
    ("minimum_hours", minimum),
    ("targets", `[{"name": "t", "ra": 0, "dec": 0, "hours": ` + hours + "}]"),
  ])
}

fn partner(
  name: Str,
  proposals: [Text],
  share: Str = "1",
  carried: Str = "",
  overshoot: Str = "",
) -> Text {
  object([
    ("name", json.quote(name)),
    ("share", share),
    ("carried_minutes", carried),
    ("overshoot_percent", overshoot),
    ("proposals", array(proposals)),
  ])
}

// One region covers the whole sky, and all of its time is dark and steady.
fn sky(hours: Str, partners: [Text], overshoot: Str = "") -> Text {
  object([
    ("overshoot_percent", overshoot),
    ("regions", `[{"name": "sky", "hours": {"dark": {"steady": ` + hours + "}}}]"),
    ("partners", array(partners)),
  ])
}

fn large_and_small() -> List<Text> {
  [partner("A", [ask("A-1", "8", minimum: "2")]), partner("B", [ask("B-1", "4")])]
}

test "with no overshoot, a large proposal goes past its share, and the debt is carried forward" {
  program = merged(sky("10", large_and_small()))
  expect program.turns() == [
    "A-1 accepted, found 480, got 480",
    "B-1 rejected, found 120, got 0 (sky: 240 wanted, 120 left)",
  ]
  expect program.ceilings() == [none, none]
  expect program.remaining() == [-180, 300] and program.forwards() == [-240, 240]
}

test "carried minutes decide the turns, and a tie goes to the larger share" {
  program = merged(sky("4", [
    partner("A", [ask("A-1", "2")], share: "3", carried: "-45"),
    partner("B", [ask("B-1", "1"), ask("B-2", "1"), ask("B-3", "1")], carried: "45"),
  ]))
  expect program.turns() == [
    "B-1 accepted, found 60, got 60",
    "A-1 accepted, found 120, got 120",
    "B-2 accepted, found 60, got 60",
    "B-3 rejected, found 0, got 0 (sky: 60 wanted, 0 left)",
  ]
  expect program.entitled() == [180, 60] and program.idle() == 0
  expect program.remaining() == [15, -15] and program.forwards() == [15, -15]
}

test "a ceiling trims the large proposal, and leaves time for the small one" {
  program = merged(sky("10", large_and_small(), overshoot: "10"))
  expect program.turns() == [
    "A-1 partial, found 330, got 330 (ceiling: 480 wanted, room 330)",
    "B-1 accepted, found 240, got 240",
  ]
  expect program.ceilings() == [330, 330] and program.idle() == 30
  expect program.remaining() == [-30, 60] and program.forwards() == [-45, 45]
}

test "a smaller proposal may fit after a larger one, and one with no room is rejected" {
  asks = [ask("A-1", "6"), ask("A-2", "5"), ask("A-3", "1", minimum: "0")]
  program = merged(sky("10", [partner("A", asks), partner("B", [])], overshoot: "0"))
  expect program.turns() == [
    "A-1 rejected, found 300, got 0 (ceiling: 360 wanted, room 300)",
    "A-2 accepted, found 300, got 300",
    "A-3 rejected, found 0, got 0 (ceiling: 60 wanted, room 0)",
  ]
  expect program.idle() == 300 and program.forwards() == [-150, 150]
}

const two_regions = `
  {
    "overshoot_percent": 0,
    "regions": [
      {"name": "east", "ra_to": 180, "hours": {"bright": {"poor": 1}, "dark": {"steady": 5}}},
      {"name": "west", "ra_from": 180, "hours": {"bright": {"poor": 1}}}
    ],
    "partners": [
      {"name": "A", "share": 1, "proposals": [
        {"name": "A-1", "moon": "bright", "seeing": "poor", "minimum_hours": 1, "targets": [
          {"name": "E1", "ra": 90, "dec": 0, "hours": 2},
          {"name": "W1", "ra": 270, "dec": 0, "hours": 2},
          {"name": "E2", "ra": 90, "dec": 0, "hours": 2}
        ]}
      ]},
      {"name": "B", "share": 1, "proposals": []}
    ]
  }
  `

test "targets are served in order across regions, poorest first, until the room is used up" {
  program = merged(two_regions)
  expect program.ceilings() == [210, 210]
  expect program.turns() == [
    "A-1 partial, found 210, got 210 (west: 120 wanted, 60 left) (ceiling: 360 wanted, room 210)",
  ]
  booked = program.decisions[0].bookings.flat_map(
    booking => booking.time.map(time => "{booking.target} {time.minutes} {time.moon}/{time.seeing}")
  )
  expect booked
    == ["E1 60 bright/poor", "E1 60 dark/steady", "W1 60 bright/poor", "E2 30 dark/steady"]
}

test "a debt that's larger than the entitlement gives a ceiling of 0" {
  owing = partner("A", [ask("A-1", "1", minimum: "0")], carried: "-400")
  owed = partner("B", [ask("B-1", "9")], carried: "400")
  program = merged(sky("10", [owing, owed], overshoot: "10"))
  expect program.turns() == [
    "B-1 accepted, found 540, got 540",
    "A-1 rejected, found 0, got 0 (ceiling: 60 wanted, room 0)",
  ]
  expect program.ceilings() == [0, 770] and program.idle() == 60
  expect program.remaining() == [-100, 160] and program.forwards() == [-130, 130]
}

test "a partner may have its own overshoot, and a proposal may be short of both sky and room" {
  partners = [
    partner("A", [ask("A-1", "1", minimum: "0")]),
    partner("B", [ask("B-1", "1", minimum: "0")]),
    partner("C", [ask("C-1", "1", minimum: "0")], share: "2", overshoot: "0"),
  ]
  program = merged(sky("1.7", partners, overshoot: "10"))
  expect program.entitled() == [26, 25, 51] and program.ceilings() == [28, 27, 51]
  expect program.turns() == [
    "C-1 partial, found 51, got 51 (ceiling: 60 wanted, room 51)",
    "A-1 partial, found 28, got 28 (sky: 60 wanted, 51 left) (ceiling: 60 wanted, room 28)",
    "B-1 partial, found 23, got 23 (sky: 60 wanted, 23 left) (ceiling: 60 wanted, room 27)",
  ]
  expect program.forwards() == [-2, 2, 0]
}

test "the largest carries and overshoot are merged" {
  partners = [partner("A", [], carried: "60000000"), partner("B", [], carried: "-60000000")]
  expect merged(sky("10", partners, overshoot: "1000")).ceilings() == [660_003_300, 0]
}
