// The rules of a merge, which only speak of the semester that goes in and the program that comes
// out. None of this runs.

part of telescope

spec fn is_never_overbooked(decisions: [Decision], semester: Semester) -> Bool {
  every region in 0..semester.regions.size {
    every each: Conditions {
      booked_by(decisions, region, each) <= semester.regions[region].available.at(each)
    }
  }
}

spec fn are_all_useful(decisions: [Decision], semester: Semester) -> Bool {
  every decision in decisions {
    decision.partner < semester.partners.size
      and decision.rank < semester.partners[decision.partner].proposals.size
      and is_useful(
        decision.award.grants,
        semester.partners[decision.partner].proposals[decision.rank],
        semester.regions,
      )
  }
}

// A partner's first turn is for its first proposal, its second for its second, and so on.
spec fn are_in_rank_order(decisions: [Decision]) -> Bool {
  every turn in 0..decisions.size {
    decisions[turn].rank == turns_of(decisions[..turn], decisions[turn].partner)
  }
}

spec fn are_all_considered(decisions: [Decision], partners: [Partner]) -> Bool {
  every partner in 0..partners.size {
    turns_of(decisions, partner) == partners[partner].proposals.size
  }
}

spec fn are_fair_turns(decisions: [Decision], partners: [Partner]) -> Bool {
  every turn in 0..decisions.size {
    is_least_filled(decisions[turn].partner, decisions[..turn], partners)
      and wins_ties(decisions[turn].partner, decisions[..turn], partners)
  }
}

// After the earlier turns, nobody who had a proposal left had less of its share filled.
spec fn is_least_filled(partner: Int, earlier: [Decision], partners: [Partner]) -> Bool {
  0 <= partner < partners.size and every other in 0..partners.size {
    if turns_of(earlier, other) < partners[other].proposals.size {
      filled(earlier, partner, partners) * partners[other].share.units
        <= filled(earlier, other, partners) * partners[partner].share.units
    }
  }
}

// Anyone waiting who was just as full had a smaller share, or an equal one and is listed later.
spec fn wins_ties(partner: Int, earlier: [Decision], partners: [Partner]) -> Bool {
  0 <= partner < partners.size and every other in 0..partners.size {
    share = partners[partner].share.units
    other_share = partners[other].share.units
    if turns_of(earlier, other) < partners[other].proposals.size
        and filled(earlier, partner, partners) * other_share
          == filled(earlier, other, partners) * share {
      share > other_share or (share == other_share and partner <= other)
    }
  }
}

// What counts against a partner's share when turns are decided.
spec fn filled(earlier: [Decision], partner: Int, partners: [Partner]) -> Int {
  charged_to(earlier, partner) - (partners.get(partner)?.carried_minutes else 0)
}

// When a turn ended, nothing poorer that would have done was left where it took better time.
spec fn all_took_poorest(decisions: [Decision], semester: Semester) -> Bool {
  every turn, decision in decisions {
    proposal_of(decision, semester) is some(proposal)
      and took_poorest(
        decision.award.grants,
        proposal.needs,
        free_after(decisions[..turn + 1], semester.regions),
      )
  }
}

// When a region's time or a partner's room ran short, the proposal's earlier targets got it.
spec fn all_served_in_order(decisions: [Decision], semester: Semester) -> Bool {
  every turn, decision in decisions {
    proposal_of(decision, semester) is some(proposal)
      and served_in_order(
        decision.award.grants,
        proposal,
        free_after(decisions[..turn + 1], semester.regions),
      )
  }
}

// The rules that follow go by the ceilings that are reported, so this says what those have to be.
spec fn are_ceilings_right(balances: [Balance], semester: Semester) -> Bool {
  balances.size == semester.partners.size and every partner, balance in balances {
    is_ceiling(balance.ceiling, semester.partners[partner], balance.entitled, semester)
  }
}

// Whatever a partner owes, its ceiling never keeps it from its own share of the semester.
spec fn are_entitlements_allowed(balances: [Balance]) -> Bool {
  every balance in balances {
    if balance.ceiling is some(most) { most >= balance.entitled }
  }
}

spec fn are_within_ceilings(decisions: [Decision], ceilings: [i128?]) -> Bool {
  every partner, ceiling in ceilings {
    if ceiling is some(most) { charged_to(decisions, partner) <= most }
  }
}

// A proposal was only cut or rejected if the earlier turns hadn't left it the time or the room.
spec fn all_got_the_most(decisions: [Decision], semester: Semester, ceilings: [i128?]) -> Bool {
  every turn, decision in decisions {
    proposal_of(decision, semester) is some(proposal)
      and got_the_most(
        decision.award,
        proposal,
        semester.regions,
        free_after(decisions[..turn], semester.regions),
        room_after(decisions[..turn], decision.partner, proposal, ceilings),
        semester.block_minutes,
      )
  }
}

// Blocks cost nobody a whole request, and leave nobody with a scrap.
spec fn are_all_whole_or_in_blocks(decisions: [Decision], semester: Semester) -> Bool {
  every decision in decisions {
    proposal_of(decision, semester) is some(proposal)
      and is_whole_or_in_blocks(decision.award, proposal, semester.block_minutes)
  }
}

// A proposal's shortages are those that the earlier turns left it with, and any trimming.
spec fn all_list_each_cause(decisions: [Decision], semester: Semester, ceilings: [i128?]) -> Bool {
  every turn, decision in decisions {
    proposal_of(decision, semester) is some(proposal)
      and lists_each_cause_in_order(
        decision.award.shortages,
        proposal,
        semester.regions,
        free_after(decisions[..turn], semester.regions),
        room_after(decisions[..turn], decision.partner, proposal, ceilings),
        semester.block_minutes,
        decision.award.obtainable,
        granted(decision.award.grants),
      )
  }
}

// Nobody is cut or rejected without a reason.
spec fn are_all_told_why(decisions: [Decision], semester: Semester) -> Bool {
  every decision in decisions {
    proposal_of(decision, semester) is some(proposal)
      and least_useful(proposal) <= asked_for(proposal)
      and is_told_why(decision.award, proposal)
  }
}

// The telescope never stands idle in time that would have helped a proposal that went without,
// within the room that it had.
spec fn is_nothing_wasted(
  unbooked: [Budget],
  decisions: [Decision],
  semester: Semester,
  ceilings: [i128?],
) -> Bool {
  every turn, decision in decisions {
    proposal_of(decision, semester) is some(proposal)
      and has_no_use_for(
        unbooked,
        decision.award,
        proposal,
        semester.regions,
        room_after(decisions[..turn], decision.partner, proposal, ceilings),
        semester.block_minutes,
      )
  }
}

spec fn is_the_rest(unbooked: [Budget], decisions: [Decision], regions: [Region]) -> Bool {
  unbooked.size == regions.size and every region in 0..regions.size {
    every each: Conditions {
      unbooked[region].at(each) + booked_by(decisions, region, each)
        == regions[region].available.at(each)
    }
  }
}

spec fn do_balances_add_up(balances: [Balance], decisions: [Decision], semester: Semester) -> Bool {
  balances.size == semester.partners.size
    and (every partner, balance in balances {
      balance.accepted == charged_to(decisions, partner)
        and balance.carried == semester.partners[partner].carried_minutes
    })
    and (balances.size == 0 or balances.sum(balance => balance.entitled) == all_minutes(semester))
}

// Every minute of the semester is either charged to a partner or reported as unbooked.
spec fn is_no_minute_lost(program: Program, semester: Semester) -> Bool {
  program.balances.sum(balance => balance.accepted) + total_of(program.unbooked)
    == all_minutes(semester)
}

spec fn are_entitled_by_share(balances: [Balance], semester: Semester) -> Bool {
  is_fair_split(
    balances.map(balance => balance.entitled),
    all_minutes(semester),
    semester.partners.map(partner => partner.share),
  )
}

// A carry forward is what was carried, plus a fair part of the booked minutes, less those accepted.
spec fn are_carried_forward(balances: [Balance], semester: Semester) -> Bool {
  is_fair_split(
    balances.map(balance => balance.carry_forward - balance.carried + balance.accepted),
    balances.sum(balance => balance.accepted),
    semester.partners.map(partner => partner.share),
  )
}

spec fn all_minutes(semester: Semester) -> Int {
  semester.regions.sum(region => region.available.total())
}

spec fn proposal_of(decision: Decision, semester: Semester) -> Proposal? {
  partner = semester.partners.get(decision.partner) else return none
  partner.proposals.get(decision.rank)
}

spec fn ceilings_in(program: Program) -> [i128?] {
  program.balances.map(balance => balance.ceiling)
}

// How much of the proposal these decisions leave room for, which is all of it without a ceiling.
spec fn room_after(
  decisions: [Decision],
  partner: Int,
  proposal: Proposal,
  ceilings: [i128?],
) -> Int {
  if 0 <= partner < ceilings.size and ceilings[partner] is some(most) {
    min(most - charged_to(decisions, partner), asked_for(proposal))
  } else {
    asked_for(proposal)
  }
}

// What these decisions leave in each region.
spec fn free_after(decisions: [Decision], regions: [Region]) -> [Budget] {
  opaque
  range_list(0, regions.size).map(region => Budget {
    minutes: [
      left_after(decisions, regions, region, :bright_poor),
      left_after(decisions, regions, region, :bright_average),
      left_after(decisions, regions, region, :gray_poor),
      left_after(decisions, regions, region, :bright_steady),
      left_after(decisions, regions, region, :gray_average),
      left_after(decisions, regions, region, :dark_poor),
      left_after(decisions, regions, region, :gray_steady),
      left_after(decisions, regions, region, :dark_average),
      left_after(decisions, regions, region, :dark_steady),
    ],
  })
}

// This is only out of range for overbooked time, which `is_never_overbooked` rules out.
spec fn left_after(
  decisions: [Decision],
  regions: [Region],
  region: Int,
  conditions: Conditions,
) -> Minutes {
  place = regions.get(region) else return 0
  available = place.available.at(conditions)
  left = available - booked_by(decisions, region, conditions)
  if 0 <= left <= available { left } else { 0 }
}

spec fn booked_by(decisions: [Decision], region: Int, conditions: Conditions) -> Int {
  decisions.sum(decision => booked(decision.award.grants, region, conditions))
}

spec fn charged_to(decisions: [Decision], partner: Int) -> Int {
  decisions.sum(decision => if decision.partner == partner {
    granted(decision.award.grants)
  } else {
    0
  })
}

spec fn turns_of(decisions: [Decision], partner: Int) -> Int {
  decisions.count(decision => decision.partner == partner)
}

proof fn the_rest_is_free(free: [Budget], decisions: [Decision], regions: [Region]) {
  require is_the_rest(free, decisions, regions)
  claim free == free_after(decisions, regions)
}

proof fn still_nothing_wasted(
  before: [Budget],
  after: [Budget],
  decisions: [Decision],
  semester: Semester,
  ceilings: [i128?],
) {
  require are_figures_in_range(semester)
  require is_nothing_wasted(before, decisions, semester, ceilings), is_no_more(after, before)
  claim is_nothing_wasted(after, decisions, semester, ceilings)

  prove every turn, decision in decisions {
    proposal_of(decision, semester) is some(proposal)
      and has_no_use_for(
        after,
        decision.award,
        proposal,
        semester.regions,
        room_after(decisions[..turn], decision.partner, proposal, ceilings),
        semester.block_minutes,
      )
  } by {
    if proposal_of(decision, semester) is some(proposal) {
      less_is_no_more_use(
        before,
        after,
        decision.award,
        proposal,
        semester.regions,
        room_after(decisions[..turn], decision.partner, proposal, ceilings),
        semester.block_minutes,
      )
    }
  }
}
