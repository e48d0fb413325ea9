// Compares a whole merge with a slow model, which hands out single minutes from a heap of them.
// The model shares no logic with the library, and must stay that way.
import ./budget { Minutes }
import ./conditions { Conditions }
import ./samples { Place, partner, proposal, region }
import ./semester { Proposal, Semester }
import ./shortage { Shortage }
import ./telescope { merge }

// Small amounts make ties, exact fits and near misses common.
type Few = Int where 0 <= it <= 6
type Count = Int where 1 <= it <= 4
type Percent = Int where 0 <= it <= 150
type Block = Int where 1 <= it <= 7
type Quality = Int where 0 <= it <= 2

// A moon and a seeing, each from 0 for the poorest to 2 for the best.
data Sky { moon: Quality, seeing: Quality }
data Minute { place: Place, sky: Sky } where place != :gap  // Only regions have time.
data Ask { needs: Sky, first: (Place, Count), more: List<(Place, Few)>, minimum: Few? }

// A member lent `lent` minutes to the one after it, or the last to the first.
data Member { share: Count, lent: Few, overshoot: Percent?, asks: List<Ask> }

fn carried_by(index: Int, members: [Member]) -> Int {
  members[index].lent - members[(index - 1).floor_mod(members.size)].lent
}

fn Sky.name(self) -> Text {
  "{["bright", "gray", "dark"][@moon]}_{["poor", "average", "steady"][@seeing]}"
}

fn Sky.will_do(self, needs: Sky) -> Bool { @moon >= needs.moon and @seeing >= needs.seeing }
fn Sky.value(self) -> (Int, Int) { (@moon + @seeing, @moon) }

fn Ask.requests(self) -> List<(Place, Minutes)> {
  [(@first.0, Minutes(@first.1))] + @more.map(((place, minutes)) => (place, Minutes(minutes)))
}

fn Ask.total(self) -> Int { @requests().sum(request => request.1) }
fn Ask.stated_minimum(self) -> Int? { @minimum.map(minutes => min(minutes, @total())) }

// What happened in one turn. `minutes` has a line for each minute, and `short` for each shortage.
data Turn { partner: Int, rank: Int, obtainable: Int, minutes: List<Text>, short: List<Text> }

fn model(supply: [Minute], members: [Member], ceilings: [Int?], block: Block?) -> List<Turn> {
  var heap = supply.sorted_by(minute => minute.sky.value()), turns = List<Turn>()
  loop {
    waiting = List
      .filled_by(members.size, index => index)
      .filter(index => turns.count(turn => turn.partner == index) < members[index].asks.size)

    // Every share divides 12.
    next = waiting.min_by(index => {
      got = turns.filter(turn => turn.partner == index).sum(turn => turn.minutes.size)
      ((got - carried_by(index, members)) * 12 / members[index].share, -members[index].share, index)
    }) else return turns

    rank = turns.count(turn => turn.partner == next)
    ask = members[next].asks[rank]
    had = turns.filter(turn => turn.partner == next).sum(turn => turn.minutes.size)
    var short = model_shortages(heap, ask)
    if ceilings[next] is some(most) and had + ask.total() > most {
      short.push("ceiling {ask.total()} {most - had}")
    }

    var left = copy heap, minutes = List<Text>(), taken = List<Minute>()
    for target, (place, wanted) in ask.requests() {
      for _ in 0..wanted {
        if ceilings[next] == had + minutes.size { break }
        at = left.find_where(minute => minute.place == place and minute.sky.will_do(ask.needs))
          else break
        taken.push(left[at])
        minutes.push("{target} {place.name} {left.remove(at).sky.name()}")
      }
    }

    // One that was cut hands back its latest minutes until it has whole blocks.
    obtainable = minutes.size
    while block is some(size) and obtainable < ask.total() and minutes.size % size != 0 {
      _ = minutes.pop()
      left.push(taken[minutes.size])
    }

    trimmed_to = minutes.size
    minimum = ask.stated_minimum() else ask.total()
    if minutes.size >= minimum {
      heap = left.sorted_by(minute => minute.sky.value())
    } else {
      minutes.clear()
    }

    if block is some(size) and obtainable >= minimum and minutes.size < obtainable {
      short.push("block {ask.total()} {size} {trimmed_to}")
    }

    turns.push(Turn { partner: next, rank, obtainable, minutes, short })
  }
}

fn model_shortages(heap: [Minute], ask: Ask) -> List<Text> {
  var short = List<Text>()
  for target, (place, wanted) in ask.requests() {
    if place == :gap and wanted > 0 { short.push("outside {target}") }
  }

  var places = List<Place>()
  for (place, wanted) in ask.requests() {
    if place != :gap and wanted > 0 { places.push_unique(place) }
  }

  for place in places {
    wanted = ask.requests().filter(request => request.0 == place).sum(request => request.1)
    usable = heap.filter(minute => minute.place == place and minute.sky.will_do(ask.needs))
    kinds = (3 - ask.needs.moon) * (3 - ask.needs.seeing)
    if wanted > usable.size {
      short.push(
        "{place.name} {wanted} {kinds} {usable.map(minute => minute.sky.name()).join(",")}"
      )
    }
  }

  short
}

// Hands out each minute to whoever is still owed the most, or to the first of those.
fn model_entitlements(minutes: Int, members: [Member]) -> List<Int> {
  all_shares = members.sum(member => member.share)
  indexes = List.filled_by(members.size, index => index)
  var entitled = List<Int>.filled(members.size, 0)
  for _ in 0..minutes {
    next = indexes.min_by(
      index => (entitled[index] * all_shares - minutes * members[index].share, index)
    ) else break
    entitled[next] += 1
  }

  entitled
}

// Counts up from the entitlement, for as long as one more minute is within the overshoot.
fn model_ceilings(minutes: Int, members: [Member], overshoot: Percent?) -> List<Int?> {
  entitled = model_entitlements(minutes, members)
  List.filled_by(members.size, index => {
    percent = try (members[index].overshoot else overshoot)
    due = entitled[index] + carried_by(index, members)
    var most = entitled[index]
    while (most + 1 - due) * 100 <= due * percent { most += 1 }
    most
  })
}

fn model_carry_forwards(turns: [Turn], members: [Member]) -> List<Int> {
  var owed = model_entitlements(turns.sum(turn => turn.minutes.size), members)
  for turn in turns { owed[turn.partner] -= turn.minutes.size }
  List.filled_by(members.size, index => carried_by(index, members) + owed[index])
}

fn conditions_of(sky: Sky) -> Conditions {
  Conditions.from_name(sky.name()) else panic("every sky has a name")
}

fn semester_of(supply: [Minute], members: [Member], overshoot: Percent?) -> Semester {
  regions = [Place.east, Place.west].map(
    place => region(
      place,
      Conditions.all.map(
        each => (
          each,
          supply.count(minute => minute.place == place and minute.sky.name() == each.name),
        )
      ),
    )
  )

  partners = List.filled_by(
    members.size,
    index => partner(
      "{index}",
      semester.Weight(members[index].share),
      List.filled_by(members[index].asks.size, rank => {
        ask = members[index].asks[rank]
        proposal("{index}.{rank}", conditions_of(ask.needs), ask.requests(), ask.stated_minimum())
      }),
      carried: carried_by(index, members),
      overshoot: members[index].overshoot,
    ),
  )

  Semester { regions, partners, overshoot_percent: overshoot }
}

fn turn_of(decision: telescope.Decision, merged: Semester) -> Turn {
  var minutes = List<Text>()
  for target, grant in decision.award.grants {
    place = merged.regions[grant.region else continue].name
    for each in Conditions.all {
      minutes.grow_by(grant.time.at(each), "{target} {place} {each.name}")
    }
  }

  short = decision.award.shortages.map(shortage => match shortage {
    :outside_regions(target) => "outside {target}"
    :exhausted(gone) => {
      left = gone.left.flat_map(each => List<Text>.filled(each.minutes, each.conditions.name))
      "{merged.regions[gone.region].name} {gone.wanted} {gone.left.size} {left.join(",")}"
    }
    :ceiling(wanted, room) => "ceiling {wanted} {room}"
    :block(wanted, block, trimmed_to) => "block {wanted} {block} {trimmed_to}"
  })

  Turn {
    partner: decision.partner,
    rank: decision.rank,
    obtainable: decision.award.obtainable,
    minutes,
    short,
  }
}

// What a proposal's authors would expect it to get, going only by the shortages that it's told of.
fn expected_from(shortages: [Shortage], asked: Proposal) -> Int {
  var most = asked.requested()
  for shortage in shortages {
    match shortage {
      :outside_regions(target) => most -= asked.targets[target].minutes
      :exhausted(gone) => most -= gone.wanted - gone.left.sum(each => each.minutes)
      :ceiling(_, room) => most = min(most, room)
      :block(_, _, trimmed_to) => most = min(most, trimmed_to)
    }
  }

  if most >= (asked.minimum else asked.requested()) { most } else { 0 }
}

fn compare(heaps: [(Minute, Count)], members: [Member], overshoot: Percent?, block: Block? = none) {
  supply = heaps.flat_map(((minute, count)) => List.filled(count * count, minute))
  merged = Semester { ..semester_of(supply, members, overshoot), block_minutes: block }
  program = merge(merged)
  decisions = program.decisions
  expect program.balances.map(balance => balance.entitled)
    == model_entitlements(supply.size, members)
  ceilings = model_ceilings(supply.size, members, overshoot)
  expect program.balances.map(balance => balance.ceiling.map(most => Int(most))) == ceilings
  turns = model(supply, members, ceilings, block)
  expect decisions.map(decision => turn_of(decision, merged)) == turns
  expect program.balances.map(balance => balance.carry_forward)
    == model_carry_forwards(turns, members)

  // Whoever gets less than they asked for is told why, and nobody else is. The reasons account for
  // every minute that they went without.
  for decision in decisions {
    asked = decision.proposal(merged)
    expect decision.award.shortages.is_empty() == (decision.award.verdict(asked) == :accepted)
    expect decision.award.minutes() == expected_from(decision.award.shortages, asked)
  }
}

test "a merge matches the model" (heaps: List<(Minute, Count)>, members: List<Member>) {
  compare(heaps, members.map(member => Member { ..member, lent: 0, overshoot: none }), none)
}

test "a merge with carries and ceilings matches the model" (
  heaps: List<(Minute, Count)>,
  members: List<Member>,
  overshoot: Percent?,
) {
  compare(heaps, members, overshoot)
}

test "a merge with blocks matches the model" (
  heaps: List<(Minute, Count)>,
  members: List<Member>,
  overshoot: Percent?,
  block: Block,
) {
  compare(heaps, members, overshoot, block)
}
