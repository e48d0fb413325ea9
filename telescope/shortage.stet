// Explains why a proposal can't have all that it asks for.

pub module

part shortage_terms

import ./budget { Budget, Minutes }
import ./conditions { Conditions }
import ./semester { Proposal, Region, Target, asked_for, find_region, least_useful }

// The causes, in the order that a proposal's shortages list them.
pub type Shortage =
  | outside_regions(target: Size)  // The target with this index is in none of the regions.
  | exhausted(Exhausted)
  | ceiling(wanted: Int, room: Int)  // Its partner had less room than its whole request.
  | block(wanted: Int, block: Int, trimmed_to: Int)  // It found enough, but not in whole blocks.

// A region in which the proposal's targets wanted more minutes than they could find.
pub data Exhausted {
  region: Size,
  wanted: Int,
  left: List<Remainder>,  // Each of the conditions that would have done, poorest first.
}

// The minutes that were still free when the proposal's turn began.
pub data Remainder { conditions: Conditions, minutes: Minutes }

// Lists each cause of a proposal going without. `free` has what each region had when its turn
// began. `found` is the minutes that it found there, and `kept` is what trimming left of those.
internal fn find_shortages(
  regions: [Region],
  free: [Budget],
  proposal: Proposal,
  room: Int,
  block: Int?,
  found: Int,
  kept: Int,
) -> List<Shortage> {
  require free.size == regions.size
  proved require kept == found
    or (block is some(length) and length > 0 and kept == found / length * length)
  claim lists_each_cause_in_order(result, proposal, regions, free, room, block, found, kept)

  var shortages = sky_shortages(regions, free, proposal)
  wanted = proposal.requested()
  if room < wanted { shortages.push(:ceiling(wanted, room)) }
  if block is some(length) and kept < found and found >= proposal.useful_minimum() {
    shortages.push(:block(wanted, length, kept))
  }

  shortages
}

// Lists the targets that are outside every region, and then the regions that are short, both in the
// order of the targets.
fn sky_shortages(regions: [Region], free: [Budget], proposal: Proposal) -> List<Shortage> {
  require free.size == regions.size
  claim every shortage in result { is_true_of_sky(shortage, proposal, regions, free) }
  claim names_all_the_sky_lacked(result, proposal, regions, free)
  claim are_in_order(result, proposal.targets, regions)

  spec targets = proposal.targets
  var shortages = List<Shortage>(), wanted_by_region = Map<Size, Int>()
  for index, target in proposal.targets {
    invariant every shortage in shortages {
      shortage is :outside_regions(at) and at < index and is_outside(targets[at], regions)
    }

    invariant is_tally(wanted_by_region, targets, index, regions)

    if target.minutes == 0 { continue }
    match find_region(regions, target.position) {
      some(region) => wanted_by_region.get_or_insert(region, 0) += target.minutes
      none => shortages.push(:outside_regions(index))
    }
  }

  entries = wanted_by_region.entry_list()
  for done, entry in entries {
    invariant every shortage in shortages { is_true_of_sky(shortage, proposal, regions, free) }

    invariant every at in 0..done {
      if is_short(entries[at].key, proposal, regions, free) {
        names_region(shortages, entries[at].key)
      }
    }

    invariant every shortage in shortages {
      every at in done..entries.size {
        place_of(shortage, targets, regions)
          < targets.size + first_to_want(entries[at].key, targets, regions)
      }
    }

    MapEntry { key: region, value: wanted } = entry
    left = remainders(free[region], proposal.needs)
    if wanted > left.sum(remainder => remainder.minutes) {
      shortages.push(:exhausted(Exhausted { region, wanted, left }))
    }
  }

  shortages
}

fn remainders(free: Budget, needs: Conditions) -> List<Remainder> {
  claim is_what_was_left(result, needs, free) by { cases needs }
  claim result.sum(remainder => remainder.minutes) == free.usable(needs)

  Conditions.all
    .filter(conditions => conditions.meets(needs))
    .map(conditions => Remainder { conditions, minutes: free.at(conditions) })
}
