// Short ways for tests to write a semester's JSON, and to read the JSON that's written for it.
// Figures are given as text, so that a test chooses how they're spelled. An empty one is left out.
import json { Json }
import telescope
import telescope/conditions { Conditions, Moon }
import ./input
import ./output

// The parts of the output that these tests read.
pub data Merged is Json { decisions: List<Turn>, balances: List<Balance>, unbooked: List<Unbooked> }
pub data Unbooked { time: List<Amount> }
pub data Amount { moon: Text, seeing: Text, minutes: Int }
pub data Booking { target: Text, time: List<Amount> }

pub data Shortage {
  region: Text?,
  target: Text?,
  wanted_minutes: Int,
  room_minutes: Int?,
  block_minutes: Int?,
  trimmed_to_minutes: Int?,
  left: List<Amount>,
}

pub data Balance {
  entitled_minutes: Int,
  ceiling_minutes: Int?,
  balance_minutes: Int,
  carry_forward_minutes: Int,
}

pub data Turn {
  proposal: Text,
  verdict: Text,
  requested_minutes: Int,
  minimum_minutes: Int,
  found_minutes: Int,
  accepted_minutes: Int,
  bookings: List<Booking>,
  shortages: List<Shortage>,
}

pub fn merged(source: Str) -> Merged {
  semester = input.read_semester(source)
  json.decode<Merged>(output.write(semester, telescope.merge(semester)))
}

fn total(time: [Amount]) -> Int { time.sum(amount => amount.minutes) }

fn Shortage.text(self) -> Text {
  if @room_minutes is some(room) { return "ceiling: {@wanted_minutes} wanted, room {room}" }
  if @block_minutes is some(block) and @trimmed_to_minutes is some(trimmed_to) {
    return "block of {block}: {@wanted_minutes} wanted, trimmed to {trimmed_to}"
  }

  "{@region else @target else "-"}: {@wanted_minutes} wanted, {total(@left)} left"
}

pub fn Turn.booked(self) -> List<Text> {
  @bookings.flat_map(
    booking => booking.time.map(time => "{booking.target} {time.minutes} {time.moon}/{time.seeing}")
  )
}

pub fn Turn.minutes_by_target(self) -> List<Int> { @bookings.map(booking => total(booking.time)) }

pub fn Merged.turns(self) -> List<Text> {
  @decisions.map(turn => {
    why = turn.shortages.map(shortage => " ({shortage.text()})").join("")
    "{turn.proposal} {turn.verdict}, found {turn.found_minutes}, got {turn.accepted_minutes}{why}"
  })
}

pub fn Merged.entitled(self) -> List<Int> { @balances.map(each => each.entitled_minutes) }
pub fn Merged.ceilings(self) -> List<Int?> { @balances.map(each => each.ceiling_minutes) }
pub fn Merged.remaining(self) -> List<Int> { @balances.map(each => each.balance_minutes) }
pub fn Merged.forwards(self) -> List<Int> { @balances.map(each => each.carry_forward_minutes) }
pub fn Merged.idle(self) -> Int { @unbooked.sum(region => total(region.time)) }

// Writes a JSON object, leaving out the members that have no value.
fn object(members: [(Str, Text)]) -> Text {
  given = members.filter(((_, value)) => value != "")
  "\{" + given.map(((name, value)) => "\"{name}\": {value}").join(", ") + "}"
}

fn array(items: [Text]) -> Text { "[{items.join(", ")}]" }

pub fn target(name: Str, hours: Str, ra: Str = "0", dec: Str = "0") -> Text {
  object([("name", json.quote(name)), ("ra", ra), ("dec", dec), ("hours", hours)])
}

pub fn proposal(
  name: Str,
  targets: [Text],
  minimum: Str = "",
  needs: Conditions = :dark_steady,
) -> Text {
  object([
    ("name", json.quote(name)),
    ("moon", json.quote(needs.moon.name)),
    ("seeing", json.quote(needs.seeing.name)),
    ("minimum_hours", minimum),
    ("targets", array(targets)),
  ])
}

// A proposal with one target, which needs dark and steady time.
pub fn ask(name: Str, hours: Str, minimum: Str = "", ra: Str = "0") -> Text {
  proposal(name, [target("t", hours, ra)], minimum)
}

pub fn partner(
  name: Str,
  proposals: [Text],
  share: Str = "1",
  carried: Str = "",
  overshoot: Str = "",
) -> Text {
  object([
    ("name", json.quote(name)),
    ("share", share),
    ("carried_minutes", carried),
    ("overshoot_percent", overshoot),
    ("proposals", array(proposals)),
  ])
}

pub fn region(
  name: Str,
  hours: [(Conditions, Str)],
  ra_from: Str = "",
  ra_to: Str = "",
  dec_from: Str = "",
) -> Text {
  object([
    ("name", json.quote(name)),
    ("ra_from", ra_from),
    ("ra_to", ra_to),
    ("dec_from", dec_from),
    ("hours", object(Moon.all.map(moon => (moon.name, hours_under(moon, hours))))),
  ])
}

fn hours_under(moon: Moon, hours: [(Conditions, Str)]) -> Text {
  listed = hours.filter(((each, _)) => each.moon == moon)
  if listed.is_empty() { return "" }
  object(listed.map(((each, figure)) => (each.seeing.name, figure)))
}

pub fn semester_of(
  regions: [Text],
  partners: [Text],
  overshoot: Str = "",
  block: Str = "",
) -> Text {
  object([
    ("overshoot_percent", overshoot),
    ("block_minutes", block),
    ("regions", array(regions)),
    ("partners", array(partners)),
  ])
}

// A semester whose one region covers the whole sky, and only has dark and steady time.
pub fn sky(hours: Str, partners: [Text], overshoot: Str = "", block: Str = "") -> Text {
  semester_of([region("sky", [(:dark_steady, hours)])], partners, overshoot, block)
}
