import ./samples { partner, proposal, region }

// An hour in any conditions, all or nothing.
fn hour(name: Str) -> Proposal { proposal(name, :bright_poor, [(:east, 60)]) }

fn with_hours(hours: u8, take partners: List<Partner>) -> Semester {
  Semester { regions: [region(:east, [(:gray_average, Int(hours) * 60)])], partners }
}

// Lists each turn's proposal, and the minutes that it got.
fn turns(semester: Semester) -> Text {
  merge(semester).decisions
    .map(decision => "{decision.proposal(semester).name}={decision.award.minutes()}")
    .join(" ")
}

test "a partner with twice the share gets two hours for each of the other's" {
  small = partner("A", 1, [hour("a1"), hour("a2"), hour("a3")])
  large = partner("B", 2, [hour("b1"), hour("b2"), hour("b3"), hour("b4"), hour("b5")])
  expect turns(with_hours(6, [small, large])) == "b1=60 a1=60 b2=60 b3=60 a2=60 b4=60 b5=0 a3=0"
}

test "a rejection doesn't cost a partner its turn" {
  first = partner("A", 1, [proposal("dark", :dark_poor, [(:east, 60)]), hour("a2")])
  expect turns(with_hours(1, [first, partner("B", 1, [hour("b1")])])) == "dark=0 a2=60 b1=0"
}

test "time that one partner doesn't ask for goes to the others" {
  keen = partner("A", 1, [hour("a1"), hour("a2")])
  expect turns(with_hours(2, [keen, partner("B", 99, [])])) == "a1=60 a2=60"
}

test "an undemanding proposal leaves the dark time for a later one that needs it" {
  regions = [region(:east, [(:dark_steady, 60), (:bright_poor, 60)])]
  faint = partner("B", 1, [proposal("faint", :dark_steady, [(:east, 60)])])
  expect turns(Semester { regions, partners: [partner("A", 1, [hour("easy")]), faint] })
    == "easy=60 faint=60"
}

test "a semester may have no partners, or no time" {
  expect turns(with_hours(1, [])) == ""
  expect turns(Semester { regions: [], partners: [partner("A", 1, [hour("a1")])] }) == "a1=0"
}

test "a semester with a problem isn't merged" {
  expect merge(with_hours(1, [partner("A", 1, [hour("a"), hour("a")])])) fails :repeated_proposal(
    "a"
  )
}

test "a balance is the partner's share of the semester, less what it got" {
  program = merge(with_hours(4, [
    partner("A", 25, [hour("a1"), hour("a2")]),
    partner("B", 75, [hour("b1")]),
  ]))
  expect program.balances == [
    Balance { entitled: 60, carried: 0, ceiling: none, accepted: 120, carry_forward: -75 },
    Balance { entitled: 180, carried: 0, ceiling: none, accepted: 60, carry_forward: 75 },
  ]
  expect program.balances.map(balance => balance.remaining()) == [-60, 120]
  expect program.unbooked == [Budget.of([(:gray_average, 60)])]
}

test "a partner that's owed time goes first, and its balance counts what it carried" {
  owing = partner("A", 1, [hour("a1"), hour("a2")], carried: -40)
  owed = partner("B", 1, [hour("b1"), hour("b2")], carried: 40)
  semester = with_hours(3, [owing, owed])
  expect turns(semester) == "b1=60 b2=60 a1=60 a2=0"
  expect merge(semester).balances.map(balance => balance.remaining()) == [-10, 10]
}

test "a partner is held to its ceiling, though time goes unbooked, and a smaller proposal may fit" {
  brief = proposal("a3", :bright_poor, [(:east, 39)])
  keen = partner("A", 1, [hour("a1"), hour("a2"), brief, hour("a4")])
  held = Semester { ..with_hours(3, [keen, partner("B", 1, [])]), overshoot_percent: 10 }
  expect turns(held) == "a1=60 a2=0 a3=39 a4=0"
  expect merge(held).decisions.map(decision => decision.award.shortages)
    == [[], [:ceiling(60, 39)], [], [:ceiling(60, 0)]]
  expect merge(held).unbooked == [Budget.of([(:gray_average, 81)])]
}

fn carry_forwards(semester: Semester) -> List<Int> {
  merge(semester).balances.map(balance => balance.carry_forward)
}

test "unbooked time earns nobody credit" {
  partners = [partner("A", 1, [hour("a1")], carried: 10), partner("B", 2, [], carried: -10)]
  expect carry_forwards(with_hours(each(1, 2, 100), partners)) == [-30, 30]
  expect carry_forwards(with_hours(0, partners)) == [10, -10]
}

test "an odd booked minute is credited to the first listed of those with equal remainders" {
  brief = partner("C", 1, [proposal("c1", :bright_poor, [(:east, 2)])])
  expect carry_forwards(with_hours(1, [partner("A", 1, []), partner("B", 1, []), brief]))
    == [1, 1, -2]
}

test "a carry forward is exact, even if it's too large for the next semester to take" {
  owed = partner("A", 1, [], carried: semester.max_carried)
  owing = partner("B", 1, [hour("b1")], carried: -semester.max_carried)
  expect carry_forwards(with_hours(1, [owed, owing])) == [60_000_030, -60_000_030]
}

test "minutes that don't divide evenly go to the shares that rounding cost the most" {
  program = merge(with_hours(1, [partner("A", 4, []), partner("B", 2, []), partner("C", 1, [])]))
  expect program.balances.map(balance => balance.entitled) == [34, 17, 9]
}

fn entitled_to(minutes: Minutes, shares: [Int]) -> List<Int> {
  partners =
    List.filled_by(shares.size, index => partner("{index}", semester.Weight(shares[index]), []))
  regions = [region(:east, [(:gray_average, minutes)])]
  merge(Semester { regions, partners }).balances.map(balance => balance.entitled)
}

test "between equal remainders, an odd minute goes to the partner that's listed first" {
  expect entitled_to(2, [1, 1, 1]) == [1, 1, 0]

  // Unlike a tie for a turn, it doesn't matter whose share is larger.
  expect entitled_to(6, [1, 3]) == [2, 4]
  expect entitled_to(6, [3, 1]) == [5, 1]
}

test "the largest shares and amounts don't overflow" {
  most = budget.max_hours * 60
  regions = [region(:east, Conditions.all.map(each => (each, budget.Minutes(most))))]
  vast = proposal(
    "vast",
    :bright_poor,
    List.filled(10, (samples.Place.east, budget.Minutes(most))),
    minimum: most,
  )
  share = semester.Weight.units(Int.max_value())
  program = merge(Semester {
    regions,
    partners: [partner("A", share, [vast]), partner("B", share, [hour("b1")])],
  })

  expect program.balances.map(balance => balance.remaining()) == [-270_000_000, 270_000_000]
}
