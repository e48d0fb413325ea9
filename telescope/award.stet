// Gives one proposal its time, out of what's still free in each region.

pub module

part award_terms

import ./budget { Budget, max_items }
import ./conditions { Conditions }
import ./semester {
  Proposal, Region, Target, asked_for, find_region, is_block_in_range, least_useful,
}
import ./shortage {
  Shortage, find_shortages, is_outside, is_short, lists_each_cause_in_order, wanted_in,
}

// The time for one target. `region` is an index, and is none for a target outside every region.
pub data Grant { region: Size?, time: Budget }

pub data Award {
  grants: List<Grant>,        // One for each target, in order, or none at all if it was rejected.
  obtainable: Int,            // The minutes found for it, before trimming and even if too few.
  shortages: List<Shortage>,  // Why it got less than it asked for, if it did.
} where grants.size <= max_items

pub type Verdict = accepted | partial | rejected

pub fn Award.minutes(self) -> Int {
  claim result == granted(@grants)

  @grants.sum(grant => grant.time.total())
}

pub fn Award.verdict(self, proposal: Proposal) -> Verdict {
  claim match result {
    :accepted => @grants.size > 0 and granted(@grants) >= asked_for(proposal)
    :partial => @grants.size > 0 and granted(@grants) < asked_for(proposal)
    :rejected => @grants.size == 0
  }

  if @grants.is_empty() { return :rejected }
  if @minutes() < proposal.requested() { :partial } else { :accepted }
}

// Books all of the proposal if it fits, or else as many whole blocks as do, or nothing if that's
// less than its useful minimum. `free` has a budget for each region, and `room` is the most that
// its partner may be given.
internal fn book(
  regions: [Region],
  edit free: List<Budget>,
  proposal: Proposal,
  room: Int,
  block: Int?,
) -> Award {
  require free.size == regions.size, room >= 0
  proved require is_block_in_range(block)
  claim free.size == regions.size
  claim every region in 0..free.size {
    every each: Conditions {
      free[region].at(each) + booked(result.grants, region, each) == (old free)[region].at(each)
    }
  }

  claim total_of(free) + granted(result.grants) == total_of(old free)
  claim granted(result.grants) <= room
  claim is_useful(result.grants, proposal, regions)
  claim took_poorest(result.grants, proposal.needs, free)
  claim served_in_order(result.grants, proposal, free)
  claim got_the_most(result, proposal, regions, old free, room, block)
  claim is_whole_or_in_blocks(result, proposal, block)
  claim lists_each_cause_in_order(
    result.shortages,
    proposal,
    regions,
    old free,
    room,
    block,
    result.obtainable,
    granted(result.grants),
  )
  claim is_told_why(result, proposal)
  claim has_no_use_for(free, result, proposal, regions, room, block)
  claim is_no_more(free, old free)

  var left = copy free
  var grants = draw_targets(regions, edit left, proposal, room)
  obtainable = grants.sum(grant => grant.time.total())
  prove obtainable == min(room, most_possible(proposal.targets, proposal.needs, regions, free))
  kept = trim(obtainable, proposal, block)
  shortages = find_shortages(regions, free, proposal, room, block, obtainable, kept)
  proof short_unless_all_is_found(shortages, proposal, regions, free, room, block, obtainable, kept)
  if kept < proposal.useful_minimum() { return Award { grants: [], obtainable, shortages } }

  // Drawing again, with less room, leaves the trimmed minutes free.
  if kept < obtainable {
    left = free
    grants = draw_targets(regions, edit left, proposal, kept)
  }

  prove granted(grants) == kept
  proof booking_keeps_the_most(free, left, grants, proposal, regions)
  free = left
  Award { grants, obtainable, shortages }
}

// Rounds the minutes that a proposal found down to whole blocks, unless they're its whole request.
fn trim(found: Int, proposal: Proposal, block: Int?) -> Int {
  require found >= 0
  proved require is_block_in_range(block)
  claim result == after_trimming(found, proposal, block)
  claim 0 <= result <= found

  length = block else return found
  if found < proposal.requested() { found - found % length } else { found }
}

// All of a proposal's targets need the same conditions, so serving them in order finds as much time
// as any other way would. That would stop being true if each target had needs of its own.
fn draw_targets(
  regions: [Region],
  edit free: List<Budget>,
  proposal: Proposal,
  room: Int,
) -> List<Grant> {
  require free.size == regions.size, room >= 0
  claim free.size == regions.size and result.size == proposal.targets.size
  claim every region in 0..free.size {
    every each: Conditions {
      free[region].at(each) + booked(result, region, each) == (old free)[region].at(each)
    }
  }

  claim every i in 0..result.size {
    suits(result[i], proposal.targets[i], proposal.needs, regions)
  }

  claim total_of(free) + granted(result) == total_of(old free)
  claim took_poorest(result, proposal.needs, free)
  claim served_in_order(result, proposal, free)
  claim granted(result) == room or ran_dry(result, proposal, free)
  claim granted(result)
    == min(room, most_possible(proposal.targets, proposal.needs, regions, old free))

  var grants = List<Grant>(), room_left = room
  for done, target in proposal.targets {
    invariant free.size == regions.size and grants.size == done
    invariant every region in 0..free.size {
      every each: Conditions {
        free[region].at(each) + booked(grants, region, each) == (old free)[region].at(each)
      }
    }

    invariant every i in 0..done {
      suits(grants[i], proposal.targets[i], proposal.needs, regions)
    }

    invariant total_of(free) + granted(grants) == total_of(old free)
    invariant took_poorest(grants, proposal.needs, free)
    invariant served_in_order(grants, proposal, free)
    invariant room_left >= 0 and granted(grants) + room_left == room
    invariant room_left == 0 or ran_dry(grants, proposal, free)
    invariant granted(grants)
      == min(room, most_possible(proposal.targets[..done], proposal.needs, regions, old free))
    invariant room_left == 0 or every region in 0..free.size {
      free[region].usable(proposal.needs)
          + most_from(region, proposal.targets[..done], proposal.needs, regions, old free)
        == (old free)[region].usable(proposal.needs)
    }

    region = find_region(regions, target.position)
    time = if region is some(at) {
      free[at].draw(proposal.needs, min(target.minutes, room_left))
    } else {
      Budget {}
    }

    proof one_more_target(proposal.targets, done, proposal.needs, regions, old free)
    room_left -= time.total()
    grants.push(Grant { region, time })
  }

  grants
}
