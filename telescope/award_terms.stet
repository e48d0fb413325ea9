// The terms that the claims about an award are stated in. None of this runs.

part of award

// The minutes that these grants take from one region, in one set of conditions.
pub spec fn booked(grants: [Grant], region: Int, conditions: Conditions) -> Int {
  grants.sum(grant => if grant.region is some(at) and at == region {
    grant.time.at(conditions)
  } else {
    0
  })
}

pub spec fn granted(grants: [Grant]) -> Int { grants.sum(grant => grant.time.total()) }

pub spec fn total_of(budgets: [Budget]) -> Int { budgets.sum(budget => budget.total()) }

// The target gets no more than it asked for, and only time in which it can be observed.
pub spec fn suits(grant: Grant, target: Target, needs: Conditions, regions: [Region]) -> Bool {
  grant.time.total() <= target.minutes
    and (every each: Conditions {
      if grant.time.at(each) > 0 { each.meets(needs) }
    })
    and match grant.region {
      some(at) => at < regions.size and regions[at].area.contains(target.position)
      none => grant.time.total() == 0
        and every region in regions { not region.area.contains(target.position) }
    }
}

// The proposal got nothing, or else at least its minimum, in time that suits each of its targets.
pub spec fn is_useful(grants: [Grant], proposal: Proposal, regions: [Region]) -> Bool {
  grants.size == 0
    or (grants.size == proposal.targets.size
      and granted(grants) >= (proposal.minimum else proposal.targets.sum(target => target.minutes))
      and every i in 0..grants.size {
        suits(grants[i], proposal.targets[i], proposal.needs, regions)
      })
}

// What the targets want from one region, or all the time there that they can use if that's less.
spec fn most_from(
  region: Int,
  targets: [Target],
  needs: Conditions,
  regions: [Region],
  free: [Budget],
) -> Int {
  budget = free.get(region) else return 0
  min(wanted_in(region, targets, regions), budget.usable(needs))
}

// No way of booking these targets could find them more minutes than this.
spec fn most_possible(
  targets: [Target],
  needs: Conditions,
  regions: [Region],
  free: [Budget],
) -> Int {
  range_list(0, regions.size).sum(region => most_from(region, targets, needs, regions, free))
}

// What's left of the minutes that a proposal found. If the semester has blocks, that's its whole
// request, or else whole blocks.
spec fn after_trimming(found: Int, proposal: Proposal, block: Int?) -> Int {
  if block is some(length) and found < asked_for(proposal) {
    found / length * length
  } else {
    found
  }
}

// The proposal found all the time that it could within its partner's room. It got what trimming
// left of that, or nothing if that was too little.
pub spec fn got_the_most(
  award: Award,
  proposal: Proposal,
  regions: [Region],
  free: [Budget],
  room: Int,
  block: Int?,
) -> Bool {
  most = min(room, most_possible(proposal.targets, proposal.needs, regions, free))
  kept = after_trimming(most, proposal, block)
  award.obtainable == most
    and (award.grants.size == 0) == (kept < least_useful(proposal))
    and (award.grants.size == 0 or granted(award.grants) == kept)
}

// Whoever finds their whole request gets exactly that. Nobody else is given a scrap of a block, and
// a partial grant never loses a whole one. Like `is_told_why`, this leaves out what a merge
// refuses.
pub spec fn is_whole_or_in_blocks(award: Award, proposal: Proposal, block: Int?) -> Bool {
  got = granted(award.grants)
  if award.obtainable == asked_for(proposal) {
    if least_useful(proposal) <= asked_for(proposal) { got == asked_for(proposal) }
  } else if block is some(length) {
    got % length == 0 and (award.grants.size == 0 or got <= award.obtainable < got + length)
  } else {
    award.grants.size == 0 or got == award.obtainable
  }
}

// Whoever gets less than they asked for is given a reason, and nobody else is. This only says
// whether there's a reason, and `lists_each_cause_in_order` says which. It leaves out a proposal
// that asks for no time or for less than its minimum, since a merge refuses those.
pub spec fn is_told_why(award: Award, proposal: Proposal) -> Bool {
  if least_useful(proposal) <= asked_for(proposal) {
    granted(award.grants) <= asked_for(proposal)
      and (award.shortages.size > 0) == (granted(award.grants) < asked_for(proposal))
  }
}

// Wherever a grant has time, none is left free in poorer conditions that would have done.
pub spec fn took_poorest(grants: [Grant], needs: Conditions, free: [Budget]) -> Bool {
  every grant in grants {
    if grant.region is some(at) {
      at < free.size and every poorer: Conditions {
        every better: Conditions {
          if Int(poorer) < Int(better) and poorer.meets(needs) and grant.time.at(better) > 0 {
            free[at].at(poorer) == 0
          }
        }
      }
    }
  }
}

// A target only gets time once every earlier one has been served. `free` is the sky after the turn.
internal spec fn served_in_order(grants: [Grant], proposal: Proposal, free: [Budget]) -> Bool {
  grants.size <= proposal.targets.size and every later in 0..grants.size {
    every earlier in 0..later {
      if grants[later].time.total() > 0 {
        if grants[earlier].region == grants[later].region {
          // It isn't enough that the region ran dry, since the later target may have drained it.
          grants[earlier].time.total() == proposal.targets[earlier].minutes
        } else {
          // These two only compete for the room, so the earlier one can only have lacked sky.
          is_full_or_dry(grants[earlier], proposal.targets[earlier], proposal.needs, free)
        }
      }
    }
  }
}

// A target is only left short once all that it could use is gone from its region.
spec fn ran_dry(grants: [Grant], proposal: Proposal, free: [Budget]) -> Bool {
  grants.size <= proposal.targets.size and every i, grant in grants {
    is_full_or_dry(grant, proposal.targets[i], proposal.needs, free)
  }
}

spec fn is_full_or_dry(grant: Grant, target: Target, needs: Conditions, free: [Budget]) -> Bool {
  if grant.region is some(at) and grant.time.total() < target.minutes {
    at < free.size and free[at].usable(needs) == 0
  }
}

// The most that a proposal could have, out of its own grants and the free time together.
spec fn most_with(grants: [Grant], proposal: Proposal, regions: [Region], free: [Budget]) -> Int {
  range_list(0, regions.size).sum(region => most_with_in(region, grants, proposal, regions, free))
}

spec fn most_with_in(
  region: Int,
  grants: [Grant],
  proposal: Proposal,
  regions: [Region],
  free: [Budget],
) -> Int {
  budget = free.get(region) else return 0
  held = Conditions.all.sum(each => if each.meets(proposal.needs) {
    booked(grants, region, each)
  } else {
    0
  })

  min(wanted_in(region, proposal.targets, regions), held + budget.usable(proposal.needs))
}

// Within the room, and after trimming, the free time couldn't bring a rejected proposal to its
// minimum, or add to any other. To one that wasn't trimmed, it couldn't add even a minute.
pub spec fn has_no_use_for(
  free: [Budget],
  award: Award,
  proposal: Proposal,
  regions: [Region],
  room: Int,
  block: Int?,
) -> Bool {
  grants = award.grants
  if grants.size == 0 {
    most = min(room, most_possible(proposal.targets, proposal.needs, regions, free))
    after_trimming(most, proposal, block) < least_useful(proposal)
  } else if granted(grants) < award.obtainable {
    most = min(room, most_with(grants, proposal, regions, free))
    after_trimming(most, proposal, block) <= granted(grants)
  } else {
    granted(grants) == room or ran_dry(grants, proposal, free)
  }
}

pub spec fn is_no_more(after: [Budget], before: [Budget]) -> Bool {
  after.size == before.size and every region in 0..after.size {
    every each: Conditions { after[region].at(each) <= before[region].at(each) }
  }
}

pub proof fn less_is_no_more_use(
  before: [Budget],
  after: [Budget],
  award: Award,
  proposal: Proposal,
  regions: [Region],
  room: Int,
  block: Int?,
) {
  require is_block_in_range(block)
  require has_no_use_for(before, award, proposal, regions, room, block), is_no_more(after, before)
  claim has_no_use_for(after, award, proposal, regions, room, block)

  prove every region in 0..after.size {
    0 <= after[region].usable(proposal.needs) <= before[region].usable(proposal.needs)
  }
}

// A proposal's grants and the time that they leave free come to all that was possible for it.
proof fn booking_keeps_the_most(
  before: [Budget],
  after: [Budget],
  grants: [Grant],
  proposal: Proposal,
  regions: [Region],
) {
  require after.size == before.size,
    every region in 0..after.size {
      every each: Conditions {
        after[region].at(each) + booked(grants, region, each) == before[region].at(each)
      }
    }

  claim most_with(grants, proposal, regions, after)
    == most_possible(proposal.targets, proposal.needs, regions, before)

  sum_same(
    range_list(0, regions.size),
    region => most_with_in(region, grants, proposal, regions, after),
    region => most_from(region, proposal.targets, proposal.needs, regions, before),
  )
}

// A target only changes the most that's possible in its own region.
proof fn one_more_target(
  targets: [Target],
  done: Int,
  needs: Conditions,
  regions: [Region],
  free: [Budget],
) {
  require 0 <= done < targets.size

  spec before = targets[..done]
  spec after = targets[..done + 1]
  claim most_possible(after, needs, regions, free) - most_possible(before, needs, regions, free)
    == match find_region(regions, targets[done].position) {
      some(at) =>
        most_from(at, after, needs, regions, free) - most_from(at, before, needs, regions, free)
      none => 0
    }

  if find_region(regions, targets[done].position) is some(at) {
    sum_differs_at(
      range_list(0, regions.size),
      at,
      region => most_from(region, after, needs, regions, free),
      region => most_from(region, before, needs, regions, free),
    )
  } else {
    sum_same(
      range_list(0, regions.size),
      region => most_from(region, after, needs, regions, free),
      region => most_from(region, before, needs, regions, free),
    )
  }
}

spec fn wanted_outside(targets: [Target], regions: [Region]) -> Int {
  targets.sum(target => if is_outside(target, regions) { target.minutes } else { 0 })
}

// Each minute that's asked for is wanted in one region, or outside them all.
proof fn wants_add_up(targets: [Target], regions: [Region]) {
  spec indexes = range_list(0, regions.size)
  claim indexes.sum(region => wanted_in(region, targets, regions))
      + wanted_outside(targets, regions)
    == targets.sum(target => target.minutes)

  if targets.last() is some(last) {
    spec earlier = targets[..targets.size - 1]
    wants_add_up(earlier, regions)
    if find_region(regions, last.position) is some(at) {
      sum_differs_at(
        indexes,
        at,
        region => wanted_in(region, targets, regions),
        region => wanted_in(region, earlier, regions),
      )
    }
  }
}

// A proposal has a shortage exactly when it found less than it asked for.
proof fn short_unless_all_is_found(
  shortages: [Shortage],
  proposal: Proposal,
  regions: [Region],
  free: [Budget],
  room: Int,
  block: Int?,
  found: Int,
  kept: Int,
) {
  spec targets = proposal.targets
  spec most = most_possible(targets, proposal.needs, regions, free)

  require free.size == regions.size, is_block_in_range(block)
  require found == min(room, most), kept == after_trimming(found, proposal, block)
  require lists_each_cause_in_order(shortages, proposal, regions, free, room, block, found, kept)

  claim most <= asked_for(proposal) and (shortages.size > 0) == (found < asked_for(proposal))

  wants_add_up(targets, regions)
  spec indexes = range_list(0, regions.size)
  spec missing = indexes.sum(
    region => wanted_in(region, targets, regions)
      - most_from(region, targets, proposal.needs, regions, free)
  )
  prove most + missing + wanted_outside(targets, regions) == asked_for(proposal)
  prove missing >= 0 and wanted_outside(targets, regions) >= 0
  prove if shortages.size == 0 { missing == 0 }
  if shortages.first() is some(:exhausted(exhausted)) {
    prove indexes[exhausted.region] == exhausted.region
  }
}
