// Gives one proposal its time, out of what's still free in each region.

pub module

import ./budget { Budget }
import ./conditions { Conditions }
import ./semester { Proposal, Region, Target, find_region }
import ./shortage { Shortage, find_shortages }

// The time for one target. `region` is an index, and is none for a target outside every region.
pub data Grant { region: Size?, time: Budget }

pub data Award {
  grants: List<Grant>,        // One for each target, in order, or none at all if it was rejected.
  obtainable: Int,            // The minutes that could be found for it, even if they were too few.
  shortages: List<Shortage>,  // Why that's less than it asked for, if it is.
}

pub type Verdict = accepted | partial | rejected

pub fn Award.minutes(self) -> Int { @grants.sum(grant => grant.time.total()) }

pub fn Award.verdict(self, proposal: Proposal) -> Verdict {
  if @grants.is_empty() { return :rejected }
  if @minutes() < proposal.requested() { :partial } else { :accepted }
}

// The minutes that these grants take from one region, in one set of conditions.
pub spec fn booked(grants: [Grant], region: Int, conditions: Conditions) -> Int {
  grants.sum(grant => if grant.region is some(at) and at == region {
    grant.time.at(conditions)
  } else {
    0
  })
}

pub spec fn granted(grants: [Grant]) -> Int { grants.sum(grant => grant.time.total()) }

// The target gets no more than it asked for, and only time in which it can be observed.
pub spec fn suits(grant: Grant, target: Target, needs: Conditions, regions: [Region]) -> Bool {
  grant.time.total() <= target.minutes
    and (every each: Conditions {
      if grant.time.at(each) > 0 { each.meets(needs) }
    })
    and match grant.region {
      some(at) => at < regions.size and regions[at].area.contains(target.position)
      none => grant.time.total() == 0
        and every region in regions { not region.area.contains(target.position) }
    }
}

// The proposal got nothing, or else at least its minimum, in time that suits each of its targets.
pub spec fn is_useful(grants: [Grant], proposal: Proposal, regions: [Region]) -> Bool {
  grants.size == 0
    or (grants.size == proposal.targets.size
      and granted(grants) >= (proposal.minimum else proposal.targets.sum(target => target.minutes))
      and every i in 0..grants.size {
        suits(grants[i], proposal.targets[i], proposal.needs, regions)
      })
}

// Books as much of the proposal as fits, or nothing if that's less than its useful minimum.
// `free` has a budget for each region.
internal fn book(regions: [Region], edit free: List<Budget>, proposal: Proposal) -> Award {
  require free.size == regions.size
  claim free.size == regions.size
  claim every region in 0..free.size {
    every each: Conditions {
      free[region].at(each) + booked(result.grants, region, each) == (old free)[region].at(each)
    }
  }

  claim is_useful(result.grants, proposal, regions)
  claim (result.grants.size == 0) == (result.obtainable < proposal.useful_minimum())

  shortages = find_shortages(regions, free, proposal)
  var left = copy free
  grants = draw_targets(regions, edit left, proposal)
  obtainable = grants.sum(grant => grant.time.total())
  if obtainable < proposal.useful_minimum() { return Award { grants: [], obtainable, shortages } }

  free = left
  Award { grants, obtainable, shortages }
}

// All of a proposal's targets need the same conditions, so serving them in order finds as much time
// as any other way would. That would stop being true if each target had needs of its own.
fn draw_targets(regions: [Region], edit free: List<Budget>, proposal: Proposal) -> List<Grant> {
  require free.size == regions.size
  claim free.size == regions.size and result.size == proposal.targets.size
  claim every region in 0..free.size {
    every each: Conditions {
      free[region].at(each) + booked(result, region, each) == (old free)[region].at(each)
    }
  }

  claim every i in 0..result.size {
    suits(result[i], proposal.targets[i], proposal.needs, regions)
  }

  var grants = List<Grant>()
  for done, target in proposal.targets {
    invariant free.size == regions.size and grants.size == done
    invariant every region in 0..free.size {
      every each: Conditions {
        free[region].at(each) + booked(grants, region, each) == (old free)[region].at(each)
      }
    }

    invariant every i in 0..done {
      suits(grants[i], proposal.targets[i], proposal.needs, regions)
    }

    region = find_region(regions, target.position)
    time = if region is some(at) {
      free[at].draw(proposal.needs, target.minutes)
    } else {
      Budget {}
    }

    grants.push(Grant { region, time })
  }

  grants
}
