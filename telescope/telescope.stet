// Merges several partners' ranked proposals into one program for a telescope's semester.

pub module

import ./award { Award, book, booked, granted, is_useful }
import ./budget { Budget }
import ./conditions { Conditions }
import ./semester { Partner, Problem, Proposal, Region, Semester, is_valid }
import ./turns { Standing, next_partner }

// One turn. `partner` is an index into the semester's partners, and `rank` into its proposals.
pub data Decision { partner: Size, rank: Size, award: Award }

// A partner's account, in minutes.
pub data Balance {
  entitled: Int,  // Its share of all the time in the semester.
  accepted: Int,  // What its proposals got.
}

pub data Program {
  decisions: List<Decision>,  // One for each proposal, in the order that they were considered.
  balances: List<Balance>,    // One for each partner, in the semester's order.
  unbooked: List<Budget>,     // What's left in each region, in the semester's order.
}

// This is negative for a partner that got more than its share.
pub fn Balance.remaining(self) -> Int { @entitled - @accepted }

pub fn Decision.proposal(self, semester: Semester) -> read Proposal {
  semester.partners[@partner].proposals[@rank]
}

pub fn merge(semester: Semester) -> Program fails Problem {
  claim succeeds == is_valid(semester)
  claim if succeeds { is_never_overbooked(result.decisions, semester) }
  claim if succeeds { are_all_useful(result.decisions, semester) }
  claim if succeeds { are_in_rank_order(result.decisions) }
  claim if succeeds { are_all_considered(result.decisions, semester.partners) }
  claim if succeeds { are_fair_turns(result.decisions, semester.partners) }
  claim if succeeds {
    is_the_rest(result.unbooked, result.decisions, semester.regions)
  }

  claim if succeeds {
    do_balances_add_up(result.balances, result.decisions, semester)
  }

  if semester.problem() is some(problem) { fail problem }

  Semester { regions, partners } = semester
  var decisions = List<Decision>()
  var free = regions.map(region => region.available)
  var standings = partners.map(partner => Standing {
    share: partner.share,
    minutes: 0,
    waiting: partner.proposals.size,
  })

  loop {
    invariant standings.size == partners.size
    invariant is_the_rest(free, decisions, regions)
    invariant every partner in 0..partners.size {
      standings[partner].share == partners[partner].share
        and standings[partner].minutes == charged_to(decisions, partner)
        and standings[partner].waiting + turns_of(decisions, partner)
          == partners[partner].proposals.size
    }

    invariant are_all_useful(decisions, semester)
    invariant are_in_rank_order(decisions)
    invariant are_fair_turns(decisions, partners)

    partner = next_partner(standings) else break
    rank = partners[partner].proposals.size - standings[partner].waiting
    award = book(regions, edit free, partners[partner].proposals[rank])
    standings[partner].minutes += award.minutes()
    standings[partner].waiting -= 1
    decisions.push(Decision { partner, rank, award })
  }

  entitled = entitlements(semester)
  balances = List.filled_by(partners.size, partner => Balance {
    entitled: entitled[partner],
    accepted: standings[partner].minutes,
  })

  Program { decisions, balances, unbooked: free }
}

type WholeMinutes = Decimal(0)

// Splits the semester's minutes by share. The odd minutes go to those that rounding cost the most.
fn entitlements(semester: Semester) -> List<Int> {
  claim result.size == semester.partners.size
  claim result.size == 0 or result.sum() == semester.available()

  if semester.partners.is_empty() { return [] }
  weights = semester.partners.map(partner => partner.share.units)
  parts =
    WholeMinutes(semester.available()).split_by_weights(weights) else panic("shares are above 0")
  parts.map(minutes => minutes.units)
}

// The rules of a merge. They only speak of the semester that goes in and the decisions that come
// out.

spec fn is_never_overbooked(decisions: [Decision], semester: Semester) -> Bool {
  every region in 0..semester.regions.size {
    every each: Conditions {
      booked_by(decisions, region, each) <= semester.regions[region].available.at(each)
    }
  }
}

spec fn are_all_useful(decisions: [Decision], semester: Semester) -> Bool {
  every decision in decisions {
    decision.partner < semester.partners.size
      and decision.rank < semester.partners[decision.partner].proposals.size
      and is_useful(
        decision.award.grants,
        semester.partners[decision.partner].proposals[decision.rank],
        semester.regions,
      )
  }
}

// A partner's first turn is for its first proposal, its second for its second, and so on.
spec fn are_in_rank_order(decisions: [Decision]) -> Bool {
  every turn in 0..decisions.size {
    decisions[turn].rank == turns_of(decisions[..turn], decisions[turn].partner)
  }
}

spec fn are_all_considered(decisions: [Decision], partners: [Partner]) -> Bool {
  every partner in 0..partners.size {
    turns_of(decisions, partner) == partners[partner].proposals.size
  }
}

spec fn are_fair_turns(decisions: [Decision], partners: [Partner]) -> Bool {
  every turn in 0..decisions.size {
    is_least_filled(decisions[turn].partner, decisions[..turn], partners)
  }
}

// After the earlier turns, nobody who had a proposal left had less of its share filled.
spec fn is_least_filled(partner: Int, earlier: [Decision], partners: [Partner]) -> Bool {
  0 <= partner < partners.size and every other in 0..partners.size {
    if turns_of(earlier, other) < partners[other].proposals.size {
      charged_to(earlier, partner) * partners[other].share.units
        <= charged_to(earlier, other) * partners[partner].share.units
    }
  }
}

spec fn is_the_rest(unbooked: [Budget], decisions: [Decision], regions: [Region]) -> Bool {
  unbooked.size == regions.size and every region in 0..regions.size {
    every each: Conditions {
      unbooked[region].at(each) + booked_by(decisions, region, each)
        == regions[region].available.at(each)
    }
  }
}

spec fn do_balances_add_up(balances: [Balance], decisions: [Decision], semester: Semester) -> Bool {
  balances.size == semester.partners.size
    and (every partner, balance in balances { balance.accepted == charged_to(decisions, partner) })
    and (balances.size == 0
      or balances.sum(balance => balance.entitled)
        == semester.regions.sum(region => region.available.total()))
}

spec fn booked_by(decisions: [Decision], region: Int, conditions: Conditions) -> Int {
  decisions.sum(decision => booked(decision.award.grants, region, conditions))
}

spec fn charged_to(decisions: [Decision], partner: Int) -> Int {
  decisions.sum(decision => if decision.partner == partner {
    granted(decision.award.grants)
  } else {
    0
  })
}

spec fn turns_of(decisions: [Decision], partner: Int) -> Int {
  decisions.count(decision => decision.partner == partner)
}
