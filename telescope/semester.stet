// What goes into a merge: the time that there is, and the partners' ranked proposals.

pub module

import ./budget { Budget, Minutes, max_items }
import ./conditions { Conditions }
import ./sky { Area, Position }

// Shares only count in proportion to each other, so percentages and plain weights both work.
pub type Weight = Decimal(6)
pub type Share = Weight where it > 0, "must be above 0"

pub const max_carried = 60_000_000
pub const max_overshoot = 1_000
pub const max_block = 1_440

// These three figures can be any Int, and a merge refuses one that's out of range. If their types
// had the ranges, `of` would turn a wrong figure into none, which means that it's left out.

// What's left over from earlier semesters. It's positive if the partner is owed time, and negative
// for a debt.
pub type CarriedMinutes = Int

// How far a partner may go past what it's entitled to and what it carried, as a percentage of them.
pub type Overshoot = Int

// The length of the blocks that the telescope's queue is scheduled in.
pub type BlockMinutes = Int

// The same figures, once they've been checked.
internal type ValidCarry = Int where -max_carried <= it <= max_carried
type ValidOvershoot = Int where 0 <= it <= max_overshoot
internal type ValidBlock = Int where 1 <= it <= max_block

pub data Semester {
  regions: List<Region>,
  partners: List<Partner>,
  overshoot_percent: Overshoot? = none,  // Without one, only a partner with its own has a ceiling.
  block_minutes: BlockMinutes? = none,   // A partial grant is rounded down to whole blocks.
} where regions.size <= max_items

pub data Region { name: Text, area: Area, available: Budget }

pub data Partner {
  name: Text,
  share: Share,
  proposals: List<Proposal>,             // In the partner's own order, best first.
  carried_minutes: CarriedMinutes = 0,   // The partners' have to add up to 0.
  overshoot_percent: Overshoot? = none,  // This replaces the semester's.
}

pub data Proposal {
  name: Text,
  needs: Conditions,         // The poorest moonlight and seeing that will do.
  targets: List<Target>,     // When time is short, the earlier ones get it.
  minimum: Minutes? = none,  // Without one, only the whole request is useful.
} where targets.size <= max_items

pub data Target { name: Text, position: Position, minutes: Minutes }

pub fn Proposal.requested(self) -> Int {
  claim result == asked_for(self)

  @targets.sum(target => target.minutes)
}

// The least time that's worth accepting. A minimum of 0 means that any time at all is.
pub fn Proposal.useful_minimum(self) -> Int {
  claim result == least_useful(self)

  max(@minimum else @requested(), 1)
}

pub fn Semester.available(self) -> Int { @regions.sum(region => region.available.total()) }

// Returns the index of the region that the position is in.
pub fn find_region(regions: [Region], position: Position) -> Size? {
  claim match result {
    some(at) => at < regions.size and regions[at].area.contains(position)
    none => every region in regions { not region.area.contains(position) }
  }

  regions.find_where(region => region.area.contains(position))
}

// A reason that a semester can't be merged. Each text is the name of what's at fault.
pub type Problem =
  | repeated_region(Text)
  | repeated_partner(Text)
  | repeated_proposal(Text)
  | empty_region(Text)
  | overlapping_regions(Text, Text)
  | nothing_requested(Text)
  | minimum_above_request(Text)
  | unbalanced_carries(sum: i128)
  | block_out_of_range(minutes: Int)
  | overshoot_out_of_range(partner: Text?, percent: Int)  // With no partner, it's the semester's.
  | carry_out_of_range(partner: Text, minutes: Int)

pub Problem is Shown {
  fn text(self) -> Text {
    match self {
      :repeated_region(name) => "two regions are named \"{name}\""
      :repeated_partner(name) => "two partners are named \"{name}\""
      :repeated_proposal(name) => "two proposals are named \"{name}\""
      :empty_region(name) => "region \"{name}\" covers no sky"
      :overlapping_regions(first, second) => "regions \"{first}\" and \"{second}\" overlap"
      :nothing_requested(name) => "proposal \"{name}\" asks for no time"
      :minimum_above_request(name) => "proposal \"{name}\" has a minimum above what it asks for"
      :unbalanced_carries(sum) => "the partners' carried minutes add up to {sum}, and not to 0"
      :block_out_of_range(minutes) =>
        "the semester has a block of {minutes} minutes, which must be from 1 to 1,440"
      :overshoot_out_of_range(partner, percent) => {
        owner = if partner is some(name) { "partner \"{name}\"" } else { "the semester" }
        "{owner} has an overshoot of {percent} percent, which must be from 0 to 1,000"
      }
      :carry_out_of_range(name, minutes) => "partner \"{name}\" carries {minutes} minutes, "
        + "which must be from -60,000,000 to 60,000,000"
    }
  }
}

// Returns the first problem found, or none if the semester can be merged.
pub fn Semester.problem(self) -> Problem? {
  claim (result is none) == is_valid(self)
  claim if result is some(problem) { has_problem(self, problem) }

  figures_problem(self)
    else regions_problem(@regions)
    else partners_problem(@partners)
    else carries_problem(@partners)
}

fn figures_problem(semester: Semester) -> Problem? {
  claim (result is none) == are_figures_in_range(semester)
  claim if result is some(problem) { figures_have(semester, problem) }

  if semester.block_minutes is some(minutes) and ValidBlock.of(minutes) is none {
    return :block_out_of_range(minutes)
  }

  if semester.overshoot_percent is some(percent) and ValidOvershoot.of(percent) is none {
    return :overshoot_out_of_range(none, percent)
  }

  for partner in semester.partners {
    if partner.overshoot_percent is some(percent) and ValidOvershoot.of(percent) is none {
      return :overshoot_out_of_range(partner.name, percent)
    }

    if ValidCarry.of(partner.carried_minutes) is none {
      return :carry_out_of_range(partner.name, partner.carried_minutes)
    }
  }

  none
}

fn regions_problem(regions: [Region]) -> Problem? {
  claim (result is none) == are_valid_regions(regions)
  claim if result is some(problem) { regions_have(regions, problem) }

  var names = Set<Text>()
  for index, region in regions {
    invariant every name: Text {
      names.has(name) == regions[..index].any(each => each.name == name)
    }

    if not names.add(region.name) { return :repeated_region(region.name) }
    if region.area.is_empty() { return :empty_region(region.name) }

    // A target in both would have two budgets to draw on, for the same hours of the night.
    if regions[..index].first_where(earlier => earlier.area.overlaps(region.area)) is some(other) {
      return :overlapping_regions(other.name, region.name)
    }
  }

  none
}

fn partners_problem(partners: [Partner]) -> Problem? {
  claim (result is none) == are_valid_partners(partners)
  claim if result is some(problem) { partners_have(partners, problem) }

  var partner_names = Set<Text>(), proposal_names = Set<Text>()
  for done, partner in partners {
    invariant every name: Text {
      partner_names.has(name) == partners[..done].any(each => each.name == name)
    }

    invariant every name: Text {
      proposal_names.has(name) == partners[..done].any(each => lists(each.proposals, name))
    }

    if not partner_names.add(partner.name) { return :repeated_partner(partner.name) }
    for rank, proposal in partner.proposals {
      invariant every name: Text {
        proposal_names.has(name)
          == (lists(partner.proposals[..rank], name)
            or partners[..done].any(each => lists(each.proposals, name)))
      }

      // A proposal that two partners both listed would be booked twice.
      if not proposal_names.add(proposal.name) { return :repeated_proposal(proposal.name) }
      if proposal.requested() == 0 { return :nothing_requested(proposal.name) }
      if proposal.useful_minimum() > proposal.requested() {
        return :minimum_above_request(proposal.name)
      }
    }
  }

  none
}

fn carries_problem(partners: [Partner]) -> Problem? {
  sum = partners.sum(partner => i128(partner.carried_minutes))
  if sum == 0 { none } else { :unbalanced_carries(sum) }
}

// The terms that the claims are stated in. None of this runs.

pub spec fn asked_for(proposal: Proposal) -> Int { proposal.targets.sum(target => target.minutes) }

pub spec fn least_useful(proposal: Proposal) -> Int {
  stated = proposal.minimum else asked_for(proposal)
  if stated == 0 { 1 } else { stated }
}

pub spec fn is_valid(semester: Semester) -> Bool {
  are_figures_in_range(semester)
    and are_valid_regions(semester.regions)
    and are_valid_partners(semester.partners)
    and all_carried(semester.partners) == 0
}

pub spec fn are_figures_in_range(semester: Semester) -> Bool {
  is_block_in_range(semester.block_minutes)
    and is_overshoot_in_range(semester.overshoot_percent)
    and every partner in semester.partners {
      is_overshoot_in_range(partner.overshoot_percent)
        and is_carry_in_range(partner.carried_minutes)
    }
}

spec fn is_block_in_range(block: Int?) -> Bool {
  if block is some(minutes) { 1 <= minutes <= 1_440 }
}

internal spec fn is_overshoot_in_range(overshoot: Int?) -> Bool {
  if overshoot is some(percent) { 0 <= percent <= 1_000 }
}

internal spec fn is_carry_in_range(minutes: Int) -> Bool { -60_000_000 <= minutes <= 60_000_000 }

spec fn all_carried(partners: [Partner]) -> Int { partners.sum(partner => partner.carried_minutes) }

spec fn are_valid_regions(regions: [Region]) -> Bool {
  every index, region in regions {
    not region.area.is_empty() and every earlier in 0..index {
      regions[earlier].name != region.name and not regions[earlier].area.overlaps(region.area)
    }
  }
}

spec fn are_valid_partners(partners: [Partner]) -> Bool {
  every index, partner in partners {
    are_valid_proposals(partner.proposals, partners[..index])
      and every earlier in 0..index { partners[earlier].name != partner.name }
  }
}

spec fn are_valid_proposals(proposals: [Proposal], earlier_partners: [Partner]) -> Bool {
  every rank, proposal in proposals {
    asked_for(proposal) > 0
      and (proposal.minimum else 0) <= asked_for(proposal)
      and not lists(proposals[..rank], proposal.name)
      and every earlier in earlier_partners { not lists(earlier.proposals, proposal.name) }
  }
}

spec fn lists(proposals: [Proposal], name: Text) -> Bool {
  proposals.any(proposal => proposal.name == name)
}

// The problem is a real one, and the names and the figures in it are of what's at fault.
pub spec fn has_problem(semester: Semester, problem: Problem) -> Bool {
  figures_have(semester, problem)
    or regions_have(semester.regions, problem)
    or partners_have(semester.partners, problem)
    or (problem is :unbalanced_carries(sum) and sum != 0 and sum == all_carried(semester.partners))
}

spec fn figures_have(semester: Semester, problem: Problem) -> Bool {
  match problem {
    :block_out_of_range(minutes) =>
      semester.block_minutes == minutes and not is_block_in_range(semester.block_minutes)
    :overshoot_out_of_range(none, percent) => semester.overshoot_percent == percent
      and not is_overshoot_in_range(semester.overshoot_percent)
    :overshoot_out_of_range(some(name), percent) => any partner in semester.partners {
      partner.name == name
        and partner.overshoot_percent == percent
        and not is_overshoot_in_range(partner.overshoot_percent)
    }
    :carry_out_of_range(name, minutes) => any partner in semester.partners {
      partner.name == name and partner.carried_minutes == minutes and not is_carry_in_range(minutes)
    }
    else => false
  }
}

spec fn regions_have(regions: [Region], problem: Problem) -> Bool {
  any index, region in regions {
    match problem {
      :repeated_region(name) =>
        region.name == name and regions[..index].any(earlier => earlier.name == name)
      :empty_region(name) => region.name == name and region.area.is_empty()
      :overlapping_regions(first, second) => region.name == second
        and any earlier in regions[..index] {
          earlier.name == first and earlier.area.overlaps(region.area)
        }
      else => false
    }
  }
}

spec fn partners_have(partners: [Partner], problem: Problem) -> Bool {
  any index, partner in partners {
    match problem {
      :repeated_partner(name) =>
        partner.name == name and partners[..index].any(earlier => earlier.name == name)
      else => proposals_have(partner.proposals, partners[..index], problem)
    }
  }
}

spec fn proposals_have(
  proposals: [Proposal],
  earlier_partners: [Partner],
  problem: Problem,
) -> Bool {
  any rank, proposal in proposals {
    match problem {
      :repeated_proposal(name) => proposal.name == name
        and (lists(proposals[..rank], name)
          or earlier_partners.any(earlier => lists(earlier.proposals, name)))
      :nothing_requested(name) => proposal.name == name and asked_for(proposal) == 0
      :minimum_above_request(name) =>
        proposal.name == name and (proposal.minimum else 0) > asked_for(proposal)
      else => false
    }
  }
}

// In a valid semester, a target's region is the only one that it's in.
pub proof fn one_region_at_most(semester: Semester, position: Position) {
  claim if is_valid(semester) {
    every index, region in semester.regions {
      region.area.contains(position)
        == (find_region(semester.regions, position) is some(at) and at == index)
    }
  }
}
