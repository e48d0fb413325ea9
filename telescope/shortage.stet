// Explains why a proposal can't have all that it asks for.

pub module

import ./budget { Budget, Minutes }
import ./conditions { Conditions }
import ./semester { Proposal, Region, find_region }

pub type Shortage =
  | outside_regions(target: Size)  // The target with this index is in none of the regions.
  | exhausted(Exhausted)

// A region in which the proposal's targets wanted more minutes than they could find.
pub data Exhausted {
  region: Size,
  wanted: Int,
  left: List<Remainder>,  // Each of the conditions that would have done, poorest first.
}

// The minutes that were still free when the proposal's turn began.
pub data Remainder { conditions: Conditions, minutes: Minutes }

// Lists the targets that are outside every region, and then the regions that are short, both in the
// order of the targets. `free` has a budget for each region.
internal fn find_shortages(
  regions: [Region],
  free: [Budget],
  proposal: Proposal,
) -> List<Shortage> {
  require free.size == regions.size

  var shortages = List<Shortage>(), wanted_by_region = Map<Size, Int>()
  for index, target in proposal.targets {
    if target.minutes == 0 { continue }
    match find_region(regions, target.position) {
      some(region) => wanted_by_region.get_or_insert(region, 0) += target.minutes
      none => shortages.push(:outside_regions(index))
    }
  }

  usable = Conditions.all.filter(conditions => conditions.meets(proposal.needs))
  for region, wanted in wanted_by_region {
    left = usable.map(conditions => Remainder { conditions, minutes: free[region].at(conditions) })
    if wanted > left.sum(remainder => remainder.minutes) {
      shortages.push(:exhausted(Exhausted { region, wanted, left }))
    }
  }

  shortages
}
