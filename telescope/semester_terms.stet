// The terms that the claims about a semester are stated in. None of this runs.

part of semester

pub spec fn asked_for(proposal: Proposal) -> Int { proposal.targets.sum(target => target.minutes) }

pub spec fn least_useful(proposal: Proposal) -> Int {
  stated = proposal.minimum else asked_for(proposal)
  if stated == 0 { 1 } else { stated }
}

pub spec fn is_valid(semester: Semester) -> Bool {
  are_figures_in_range(semester)
    and are_valid_regions(semester.regions)
    and are_valid_partners(semester.partners)
    and all_carried(semester.partners) == 0
}

pub spec fn are_figures_in_range(semester: Semester) -> Bool {
  is_block_in_range(semester.block_minutes)
    and is_overshoot_in_range(semester.overshoot_percent)
    and every partner in semester.partners {
      is_overshoot_in_range(partner.overshoot_percent)
        and is_carry_in_range(partner.carried_minutes)
    }
}

internal spec fn is_block_in_range(block: Int?) -> Bool {
  if block is some(minutes) { 1 <= minutes <= 1_440 }
}

internal spec fn is_overshoot_in_range(overshoot: Int?) -> Bool {
  if overshoot is some(percent) { 0 <= percent <= 1_000 }
}

internal spec fn is_carry_in_range(minutes: Int) -> Bool { -60_000_000 <= minutes <= 60_000_000 }

spec fn all_carried(partners: [Partner]) -> Int { partners.sum(partner => partner.carried_minutes) }

spec fn are_valid_regions(regions: [Region]) -> Bool {
  every index, region in regions {
    not region.area.is_empty() and every earlier in 0..index {
      regions[earlier].name != region.name and not regions[earlier].area.overlaps(region.area)
    }
  }
}

spec fn are_valid_partners(partners: [Partner]) -> Bool {
  every index, partner in partners {
    are_valid_proposals(partner.proposals, partners[..index])
      and every earlier in 0..index { partners[earlier].name != partner.name }
  }
}

spec fn are_valid_proposals(proposals: [Proposal], earlier_partners: [Partner]) -> Bool {
  every rank, proposal in proposals {
    asked_for(proposal) > 0
      and (proposal.minimum else 0) <= asked_for(proposal)
      and not lists(proposals[..rank], proposal.name)
      and every earlier in earlier_partners { not lists(earlier.proposals, proposal.name) }
  }
}

spec fn lists(proposals: [Proposal], name: Text) -> Bool {
  proposals.any(proposal => proposal.name == name)
}

// The problem is a real one, and the names and the figures in it are of what's at fault.
pub spec fn has_problem(semester: Semester, problem: Problem) -> Bool {
  figures_have(semester, problem)
    or regions_have(semester.regions, problem)
    or partners_have(semester.partners, problem)
    or (problem is :unbalanced_carries(sum) and sum != 0 and sum == all_carried(semester.partners))
}

spec fn figures_have(semester: Semester, problem: Problem) -> Bool {
  match problem {
    :block_out_of_range(minutes) =>
      semester.block_minutes == minutes and not is_block_in_range(semester.block_minutes)
    :overshoot_out_of_range(none, percent) => semester.overshoot_percent == percent
      and not is_overshoot_in_range(semester.overshoot_percent)
    :overshoot_out_of_range(some(name), percent) => any partner in semester.partners {
      partner.name == name
        and partner.overshoot_percent == percent
        and not is_overshoot_in_range(partner.overshoot_percent)
    }
    :carry_out_of_range(name, minutes) => any partner in semester.partners {
      partner.name == name and partner.carried_minutes == minutes and not is_carry_in_range(minutes)
    }
    else => false
  }
}

spec fn regions_have(regions: [Region], problem: Problem) -> Bool {
  any index, region in regions {
    match problem {
      :repeated_region(name) =>
        region.name == name and regions[..index].any(earlier => earlier.name == name)
      :empty_region(name) => region.name == name and region.area.is_empty()
      :overlapping_regions(first, second) => region.name == second
        and any earlier in regions[..index] {
          earlier.name == first and earlier.area.overlaps(region.area)
        }
      else => false
    }
  }
}

spec fn partners_have(partners: [Partner], problem: Problem) -> Bool {
  any index, partner in partners {
    match problem {
      :repeated_partner(name) =>
        partner.name == name and partners[..index].any(earlier => earlier.name == name)
      else => proposals_have(partner.proposals, partners[..index], problem)
    }
  }
}

spec fn proposals_have(
  proposals: [Proposal],
  earlier_partners: [Partner],
  problem: Problem,
) -> Bool {
  any rank, proposal in proposals {
    match problem {
      :repeated_proposal(name) => proposal.name == name
        and (lists(proposals[..rank], name)
          or earlier_partners.any(earlier => lists(earlier.proposals, name)))
      :nothing_requested(name) => proposal.name == name and asked_for(proposal) == 0
      :minimum_above_request(name) =>
        proposal.name == name and (proposal.minimum else 0) > asked_for(proposal)
      else => false
    }
  }
}

// In a valid semester, a target's region is the only one that it's in.
pub proof fn one_region_at_most(semester: Semester, position: Position) {
  claim if is_valid(semester) {
    every index, region in semester.regions {
      region.area.contains(position)
        == (find_region(semester.regions, position) is some(at) and at == index)
    }
  }
}
