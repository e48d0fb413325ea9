// Finds what's wrong with a semester, before it's merged.

part of semester

// Returns the first problem found, or none if the semester can be merged.
pub fn Semester.problem(self) -> Problem? {
  claim (result is none) == is_valid(self)
  claim if result is some(problem) { has_problem(self, problem) }

  figures_problem(self)
    else regions_problem(@regions)
    else partners_problem(@partners)
    else carries_problem(@partners)
}

fn figures_problem(semester: Semester) -> Problem? {
  claim (result is none) == are_figures_in_range(semester)
  claim if result is some(problem) { figures_have(semester, problem) }

  if semester.block_minutes is some(minutes) and not Range.block.has(minutes) {
    return :block_out_of_range(minutes)
  }

  if semester.overshoot_percent is some(percent) and not Range.overshoot.has(percent) {
    return :overshoot_out_of_range(none, percent)
  }

  for partner in semester.partners {
    if partner.overshoot_percent is some(percent) and not Range.overshoot.has(percent) {
      return :overshoot_out_of_range(partner.name, percent)
    }

    if not Range.carry.has(partner.carried_minutes) {
      return :carry_out_of_range(partner.name, partner.carried_minutes)
    }
  }

  none
}

fn regions_problem(regions: [Region]) -> Problem? {
  claim (result is none) == are_valid_regions(regions)
  claim if result is some(problem) { regions_have(regions, problem) }

  var names = Set<Text>()
  for index, region in regions {
    invariant every name: Text {
      names.has(name) == regions[..index].any(each => each.name == name)
    }

    if not names.add(region.name) { return :repeated_region(region.name) }
    if region.area.is_empty() { return :empty_region(region.name) }

    // A target in both would have two budgets to draw on, for the same hours of the night.
    if regions[..index].first_where(earlier => earlier.area.overlaps(region.area)) is some(other) {
      return :overlapping_regions(other.name, region.name)
    }
  }

  none
}

fn partners_problem(partners: [Partner]) -> Problem? {
  claim (result is none) == are_valid_partners(partners)
  claim if result is some(problem) { partners_have(partners, problem) }

  var partner_names = Set<Text>(), proposal_names = Set<Text>()
  for done, partner in partners {
    invariant every name: Text {
      partner_names.has(name) == partners[..done].any(each => each.name == name)
    }

    invariant every name: Text {
      proposal_names.has(name) == partners[..done].any(each => lists(each.proposals, name))
    }

    if not partner_names.add(partner.name) { return :repeated_partner(partner.name) }
    for rank, proposal in partner.proposals {
      invariant every name: Text {
        proposal_names.has(name)
          == (lists(partner.proposals[..rank], name)
            or partners[..done].any(each => lists(each.proposals, name)))
      }

      // A proposal that two partners both listed would be booked twice.
      if not proposal_names.add(proposal.name) { return :repeated_proposal(proposal.name) }
      if proposal.requested() == 0 { return :nothing_requested(proposal.name) }
      if proposal.useful_minimum() > proposal.requested() {
        return :minimum_above_request(proposal.name)
      }
    }
  }

  none
}

fn carries_problem(partners: [Partner]) -> Problem? {
  sum = partners.sum(partner => i128(partner.carried_minutes))
  if sum == 0 { none } else { :unbalanced_carries(sum) }
}
