// Merges several partners' ranked proposals into one program for a telescope's semester.

pub module

import ./award { Award, book, booked, granted, is_useful }
import ./conditions { Conditions }
import ./semester { Partner, Problem, Proposal, Semester }
import ./turns { Standing, next_partner }

// One turn. `partner` is an index into the semester's partners, and `rank` into its proposals.
pub data Decision { partner: Size, rank: Size, award: Award }

pub data Program {
  decisions: List<Decision>,  // One for each proposal, in the order that they were considered.
}

pub fn Decision.proposal(self, semester: Semester) -> read Proposal {
  semester.partners[@partner].proposals[@rank]
}

pub fn merge(semester: Semester) -> Program fails Problem {
  claim fails == (semester.problem() is not none)
  claim if succeeds { is_never_overbooked(result.decisions, semester) }
  claim if succeeds { are_all_useful(result.decisions, semester) }
  claim if succeeds { are_in_rank_order(result.decisions) }
  claim if succeeds { are_all_considered(result.decisions, semester.partners) }
  claim if succeeds { are_fair_turns(result.decisions, semester.partners) }

  if semester.problem() is some(problem) { fail problem }
  Program { decisions: take_turns(semester) }
}

fn take_turns(semester: Semester) -> List<Decision> {
  claim is_never_overbooked(result, semester)
  claim are_all_useful(result, semester)
  claim are_in_rank_order(result)
  claim are_all_considered(result, semester.partners)
  claim are_fair_turns(result, semester.partners)

  Semester { regions, partners } = semester
  var decisions = List<Decision>()
  var free = regions.map(region => region.available)
  var standings = partners.map(partner => Standing {
    share: partner.share,
    minutes: 0,
    waiting: partner.proposals.size,
  })

  loop {
    invariant free.size == regions.size and standings.size == partners.size
    invariant every region in 0..regions.size {
      every each: Conditions {
        free[region].at(each) + booked_by(decisions, region, each)
          == regions[region].available.at(each)
      }
    }

    invariant every partner in 0..partners.size {
      standings[partner].share == partners[partner].share
        and standings[partner].minutes == charged_to(decisions, partner)
        and standings[partner].waiting + turns_of(decisions, partner)
          == partners[partner].proposals.size
    }

    invariant are_all_useful(decisions, semester)
    invariant are_in_rank_order(decisions)
    invariant are_fair_turns(decisions, partners)

    partner = next_partner(standings) else return decisions
    rank = partners[partner].proposals.size - standings[partner].waiting
    award = book(regions, edit free, partners[partner].proposals[rank])
    standings[partner].minutes += award.minutes()
    standings[partner].waiting -= 1
    decisions.push(Decision { partner, rank, award })
  }
}

// The rules of a merge. They only speak of the semester that goes in and the decisions that come
// out.

spec fn is_never_overbooked(decisions: [Decision], semester: Semester) -> Bool {
  every region in 0..semester.regions.size {
    every each: Conditions {
      booked_by(decisions, region, each) <= semester.regions[region].available.at(each)
    }
  }
}

spec fn are_all_useful(decisions: [Decision], semester: Semester) -> Bool {
  every decision in decisions {
    decision.partner < semester.partners.size
      and decision.rank < semester.partners[decision.partner].proposals.size
      and is_useful(
        decision.award.grants,
        semester.partners[decision.partner].proposals[decision.rank],
        semester.regions,
      )
  }
}

// A partner's first turn is for its first proposal, its second for its second, and so on.
spec fn are_in_rank_order(decisions: [Decision]) -> Bool {
  every turn in 0..decisions.size {
    decisions[turn].rank == turns_of(decisions[..turn], decisions[turn].partner)
  }
}

spec fn are_all_considered(decisions: [Decision], partners: [Partner]) -> Bool {
  every partner in 0..partners.size {
    turns_of(decisions, partner) == partners[partner].proposals.size
  }
}

spec fn are_fair_turns(decisions: [Decision], partners: [Partner]) -> Bool {
  every turn in 0..decisions.size {
    is_least_filled(decisions[turn].partner, decisions[..turn], partners)
  }
}

// After the earlier turns, nobody who had a proposal left had less of its share filled.
spec fn is_least_filled(partner: Int, earlier: [Decision], partners: [Partner]) -> Bool {
  0 <= partner < partners.size and every other in 0..partners.size {
    if turns_of(earlier, other) < partners[other].proposals.size {
      charged_to(earlier, partner) * partners[other].share.units
        <= charged_to(earlier, other) * partners[partner].share.units
    }
  }
}

spec fn booked_by(decisions: [Decision], region: Int, conditions: Conditions) -> Int {
  decisions.sum(decision => booked(decision.award.grants, region, conditions))
}

spec fn charged_to(decisions: [Decision], partner: Int) -> Int {
  decisions.sum(decision => if decision.partner == partner {
    granted(decision.award.grants)
  } else {
    0
  })
}

spec fn turns_of(decisions: [Decision], partner: Int) -> Int {
  decisions.count(decision => decision.partner == partner)
}
