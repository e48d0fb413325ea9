// Merges several partners' ranked proposals into one program for a telescope's semester.

pub module

must not panic
must terminate

part merge_terms

import ./award {
  Award, book, booked, got_the_most, granted, has_no_use_for, is_no_more, is_told_why, is_useful,
  is_whole_or_in_blocks, less_is_no_more_use, served_in_order, took_poorest, total_of,
}
import ./budget { Budget, Minutes, TotalMinutes, max_semester }
import ./ceilings { all_ceilings, is_ceiling, room_for }
import ./conditions { Conditions }
import ./semester {
  Partner, Problem, Proposal, Region, Semester, ValidCarry, are_figures_in_range, asked_for,
  has_problem, is_valid, least_useful,
}
import ./shares { is_fair_split, split }
import ./shortage { lists_each_cause_in_order }
import ./turns { Standing, next_partner }

// One turn. `partner` is an index into the semester's partners, and `rank` into its proposals.
pub data Decision { partner: Size, rank: Size, award: Award }

// A partner's account, in minutes.
pub data Balance {
  entitled: TotalMinutes,  // Its share of all the time in the semester.
  carried: ValidCarry,     // What it was owed when the semester began.
  ceiling: i128?,          // The most that it could be given, if there was a limit.
  accepted: TotalMinutes,  // What its proposals got.
  carry_forward: Int,      // What it's owed now, to give as next semester's `carried_minutes`.
}

pub data Program {
  decisions: List<Decision>,  // One for each proposal, in the order that they were considered.
  balances: List<Balance>,    // One for each partner, in the semester's order.
  unbooked: List<Budget>,     // What's left in each region, in the semester's order.
}

// This is negative for a partner that got more than its share and what it was owed.
pub fn Balance.remaining(self) -> Int {
  claim @accepted + result == @entitled + @carried

  @entitled + @carried - @accepted
}

pub fn Decision.proposal(self, semester: Semester) -> read Proposal {
  require @partner < semester.partners.size, @rank < semester.partners[@partner].proposals.size
  claim proposal_of(self, semester) is some(proposal) and identical(result, proposal)

  semester.partners[@partner].proposals[@rank]
}

// Gives each proposal its turn, and draws up the partners' accounts.
//
// Each group of claims holds up the rule above it, in the order of "What's proved" in README.md.
// merge_terms.stet defines their terms.
pub fn merge(semester: Semester) -> Program fails Problem {
  // It always answers. It refuses just the invalid semesters, and names a real fault.
  claim terminates
  claim never panics
  claim succeeds == is_valid(semester)
  claim if fails problem { has_problem(semester, problem) }

  // No region is overbooked, and what's unbooked is exactly the rest.
  claim if succeeds { is_never_overbooked(result.decisions, semester) }
  claim if succeeds {
    is_the_rest(result.unbooked, result.decisions, semester.regions)
  }

  // The poorest conditions that will do are used first.
  claim if succeeds { all_took_poorest(result.decisions, semester) }

  // Each proposal has one turn, in its partner's order, and the least filled partner goes next.
  claim if succeeds { are_in_rank_order(result.decisions) }
  claim if succeeds { are_all_considered(result.decisions, semester.partners) }
  claim if succeeds { are_fair_turns(result.decisions, semester.partners) }

  // A ceiling follows its formula, is never below the entitlement, and is never passed.
  claim if succeeds { are_ceilings_right(result.balances, semester) }
  claim if succeeds { are_entitlements_allowed(result.balances) }
  claim if succeeds { are_within_ceilings(result.decisions, ceilings_in(result)) }

  // A proposal gets its minimum or nothing, and only time that its targets can use.
  claim if succeeds { are_all_useful(result.decisions, semester) }

  // It gets all that the sky, the room and the blocks allow.
  claim if succeeds {
    all_got_the_most(result.decisions, semester, ceilings_in(result))
  }

  // Blocks never cut a whole request or leave a scrap, and no time stands idle that would help.
  claim if succeeds { are_all_whole_or_in_blocks(result.decisions, semester) }
  claim if succeeds {
    is_nothing_wasted(result.unbooked, result.decisions, semester, ceilings_in(result))
  }

  // Its targets are served in their listed order.
  claim if succeeds { all_served_in_order(result.decisions, semester) }

  // It has shortages exactly when it went without, and they list each cause, in order.
  claim if succeeds { are_all_told_why(result.decisions, semester) }
  claim if succeeds {
    all_list_each_cause(result.decisions, semester, ceilings_in(result))
  }

  // A partner is charged what it got and entitled to its share, and no minute goes missing.
  claim if succeeds { are_entitled_by_share(result.balances, semester) }
  claim if succeeds { is_no_minute_lost(result, semester) }
  claim if succeeds {
    do_balances_add_up(result.balances, result.decisions, semester)
  }

  // The carry forwards divide the booked time by share, and add up to 0.
  claim if succeeds { are_carried_forward(result.balances, semester) }
  claim if succeeds { result.balances.sum(balance => balance.carry_forward) == 0 }

  if semester.problem() is some(problem) { fail problem }

  Semester { regions, partners, .. } = semester
  available = semester.available()
  prove available == all_minutes(semester)
  prove available <= max_semester
  entitled = share_out(available, partners)
  ceilings = all_ceilings(semester, entitled)
  var decisions = List<Decision>()
  var free = regions.map(region => region.available)
  var standings = partners.map(partner => Standing {
    share: partner.share,
    carried: partner.carried_minutes,
    minutes: 0,
    waiting: partner.proposals.size,
  })

  loop {
    decreases standings.sum(standing => standing.waiting)
    invariant standings.size == partners.size
    invariant is_the_rest(free, decisions, regions)
    invariant every partner in 0..partners.size {
      standings[partner].share == partners[partner].share
        and standings[partner].carried == partners[partner].carried_minutes
        and standings[partner].minutes == charged_to(decisions, partner)
        and standings[partner].waiting + turns_of(decisions, partner)
          == partners[partner].proposals.size
    }

    invariant standings.sum(standing => standing.minutes) + total_of(free) == all_minutes(semester)

    // The rules hold of the turns so far, in the order of the claims above.
    invariant all_took_poorest(decisions, semester)
    invariant are_in_rank_order(decisions)
    invariant are_fair_turns(decisions, partners)
    invariant are_within_ceilings(decisions, ceilings)
    invariant are_all_useful(decisions, semester)
    invariant all_got_the_most(decisions, semester, ceilings)
    invariant are_all_whole_or_in_blocks(decisions, semester)
    invariant is_nothing_wasted(free, decisions, semester, ceilings)
    invariant all_served_in_order(decisions, semester)
    invariant are_all_told_why(decisions, semester)
    invariant all_list_each_cause(decisions, semester, ceilings)

    partner = next_partner(standings) else break
    rank = partners[partner].proposals.size - standings[partner].waiting
    proof the_rest_is_free(free, decisions, regions)
    spec before = free
    proposal = partners[partner].proposals[rank]
    room = room_for(proposal.requested(), standings[partner].minutes, ceilings[partner])
    award = book(regions, edit free, proposal, room, semester.block_minutes)
    proof still_nothing_wasted(before, free, decisions, semester, ceilings)

    // A partner's minutes can't overflow, since they're a part of the semester's.
    prove all_minutes(semester) <= max_semester
    prove standings[partner].minutes <= standings.sum(standing => standing.minutes)
    prove total_of(free) >= 0
    prove standings[partner].minutes + granted(award.grants) <= all_minutes(semester)
    standings[partner].minutes += award.minutes()
    standings[partner].waiting -= 1
    decisions.push(Decision { partner, rank, award })
    proof the_rest_is_free(free, decisions, regions)
  }

  balances = settle(semester, standings, entitled, ceilings)

  // `do_balances_add_up` needs the entitlements' total, and `settle` only claims each one. Without
  // this step, the prover doesn't reliably get from one to the other.
  prove balances.sum(balance => balance.entitled) == entitled.sum()
  Program { decisions, balances, unbooked: free }
}

// Draws up each partner's account, once all the turns have been taken.
fn settle(
  semester: Semester,
  standings: [Standing],
  entitled: [Int],
  ceilings: [i128?],
) -> List<Balance> {
  proved require standings.size == semester.partners.size,
    entitled.size == standings.size,
    ceilings.size == standings.size
  proved require are_figures_in_range(semester)
  proved require every part in entitled { 0 <= part <= max_semester }
  proved require standings.sum(standing => standing.minutes) <= max_semester
  claim result.size == standings.size and every i, balance in result {
    balance.carried == semester.partners[i].carried_minutes
      and balance.accepted == standings[i].minutes
  }

  claim result.map(balance => balance.entitled) == entitled
  claim result.map(balance => balance.ceiling) == ceilings
  claim result.sum(balance => balance.accepted) == standings.sum(standing => standing.minutes)
  claim are_carried_forward(result, semester)
  claim result.sum(balance => balance.carry_forward)
    == semester.partners.sum(partner => partner.carried_minutes)

  // Only booked time is divided for the carry forwards, so that somebody owes all that's owed.
  earned = share_out(standings.sum(standing => standing.minutes), semester.partners)
  var balances = List<Balance>()
  for index, partner in semester.partners {
    invariant balances.size == index and every i, balance in balances {
      balance.entitled == entitled[i]
        and balance.carried == semester.partners[i].carried_minutes
        and balance.ceiling == ceilings[i]
        and balance.accepted == standings[i].minutes
        and balance.carry_forward == balance.carried + earned[i] - balance.accepted
    }

    invariant balances.sum(balance => balance.accepted)
      == standings[..index].sum(standing => standing.minutes)
    invariant balances.sum(balance => balance.carry_forward)
      == semester.partners[..index].sum(each => each.carried_minutes)
        + earned[..index].sum()
        - standings[..index].sum(standing => standing.minutes)

    accepted = standings[index].minutes
    balances.push(Balance {
      entitled: entitled[index],
      carried: partner.carried_minutes,
      ceiling: ceilings[index],
      accepted,
      carry_forward: partner.carried_minutes + earned[index] - accepted,
    })
  }

  balances
}

fn share_out(minutes: Int, partners: [Partner]) -> List<Int> {
  require minutes >= 0
  claim result.size == 0 or result.sum() == minutes
  claim result.size == partners.size and every part in result { 0 <= part <= minutes }
  claim is_fair_split(result, minutes, partners.map(partner => partner.share))

  if partners.is_empty() { return [] }
  split(minutes, partners.map(partner => partner.share))
}
