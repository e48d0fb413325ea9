// Holds partners to their shares, from a semester's JSON to the JSON that's written for it.
import json { Json }
import telescope
import ./input
import ./output

// The parts of the output that these tests read.
data Merged is Json { decisions: List<Turn>, balances: List<Account>, unbooked: List<Place> }
data Account { balance_minutes: Int, entitled_minutes: Int, carry_forward_minutes: Int }
data Place { time: List<Amount> }
data Amount { minutes: Int }
data Lack { region: Text?, wanted_minutes: Int, left: List<Amount> }

data Turn {
  proposal: Text,
  verdict: Text,
  found_minutes: Int,
  accepted_minutes: Int,
  shortages: List<Lack>,
}

fn merged(source: Str) -> Merged {
  semester = input.read_semester(source)
  json.decode<Merged>(output.write(semester, telescope.merge(semester)))
}

fn total(time: [Amount]) -> Int { time.sum(amount => amount.minutes) }

fn Lack.text(self) -> Text {
  "{@region else "-"}: {@wanted_minutes} wanted, {total(@left)} left"
}

fn Merged.turns(self) -> List<Text> {
  @decisions.map(turn => {
    lacks = turn.shortages.map(lack => " ({lack.text()})").join("")
    "{turn.proposal} {turn.verdict}, found {turn.found_minutes}, got {turn.accepted_minutes}{lacks}"
  })
}

fn Merged.entitled(self) -> List<Int> { @balances.map(each => each.entitled_minutes) }
fn Merged.remaining(self) -> List<Int> { @balances.map(each => each.balance_minutes) }
fn Merged.forwards(self) -> List<Int> { @balances.map(each => each.carry_forward_minutes) }
fn Merged.idle(self) -> Int { @unbooked.sum(region => total(region.time)) }

// Writes a JSON object, leaving out the members that have no value.
fn object(members: [(Str, Str)]) -> Text {
  given = members.filter(((_, value)) => value != "")
  "\{" + given.map(((name, value)) => "\"{name}\": {value}").join(", ") + "}"
}

fn array(items: [Text]) -> Text { "[{items.join(", ")}]" }

// A proposal with one target, which needs dark and steady time.
fn ask(name: Str, hours: Str, minimum: Str = "") -> Text {
  object([
    ("name", json.quote(name)),
    ("moon", `"dark"`),
    ("seeing", `"steady"`),
    ("minimum_hours", minimum),
    ("targets", `[{"name": "t", "ra": 0, "dec": 0, "hours": ` + hours + "}]"),
  ])
}

fn partner(name: Str, proposals: [Text], share: Str = "1", carried: Str = "") -> Text {
  object([
    ("name", json.quote(name)),
    ("share", share),
    ("carried_minutes", carried),
    ("proposals", array(proposals)),
  ])
}

// One region covers the whole sky, and all of its time is dark and steady.
fn sky(hours: Str, partners: [Text]) -> Text {
  object([
    ("regions", `[{"name": "sky", "hours": {"dark": {"steady": ` + hours + "}}}]"),
    ("partners", array(partners)),
  ])
}

fn large_and_small() -> List<Text> {
  [partner("A", [ask("A-1", "8", minimum: "2")]), partner("B", [ask("B-1", "4")])]
}

test "with no overshoot, a large proposal goes past its share, and the debt is carried forward" {
  program = merged(sky("10", large_and_small()))
  expect program.turns() == [
    "A-1 accepted, found 480, got 480",
    "B-1 rejected, found 120, got 0 (sky: 240 wanted, 120 left)",
  ]
  expect program.remaining() == [-180, 300] and program.forwards() == [-240, 240]
}

test "carried minutes decide the turns, and a tie goes to the larger share" {
  program = merged(sky("4", [
    partner("A", [ask("A-1", "2")], share: "3", carried: "-45"),
    partner("B", [ask("B-1", "1"), ask("B-2", "1"), ask("B-3", "1")], carried: "45"),
  ]))
  expect program.turns() == [
    "B-1 accepted, found 60, got 60",
    "A-1 accepted, found 120, got 120",
    "B-2 accepted, found 60, got 60",
    "B-3 rejected, found 0, got 0 (sky: 60 wanted, 0 left)",
  ]
  expect program.entitled() == [180, 60] and program.idle() == 0
  expect program.remaining() == [15, -15] and program.forwards() == [15, -15]
}
