// The terms that the claims about shortages are stated in. None of this runs.

part of shortage

pub spec fn wanted_in(region: Int, targets: [Target], regions: [Region]) -> Int {
  targets.sum(target => if find_region(regions, target.position) is some(at) and at == region {
    target.minutes
  } else {
    0
  })
}

// The sky's shortages come first. The ceiling follows them exactly when the room is too small.
pub spec fn explains(
  shortages: [Shortage],
  proposal: Proposal,
  regions: [Region],
  free: [Budget],
  room: Int,
) -> Bool {
  if room >= asked_for(proposal) { return explains_sky(shortages, proposal, regions, free) }
  shortages.last() is some(:ceiling(wanted, reported_room))
    and wanted == asked_for(proposal)
    and reported_room == room
    and explains_sky(shortages[..shortages.size - 1], proposal, regions, free)
}

// Every shortage is a real one of sky, none is missing, and each is listed once, in order.
pub spec fn explains_sky(
  shortages: [Shortage],
  proposal: Proposal,
  regions: [Region],
  free: [Budget],
) -> Bool {
  (every shortage in shortages { is_real(shortage, proposal, regions, free) })
    and (every index, target in proposal.targets {
      if is_outside(target, regions) { names_target(shortages, index) }
    })
    and (every region in 0..free.size {
      if is_short(region, proposal, regions, free) { names_region(shortages, region) }
    })
    and are_in_order(shortages, proposal.targets, regions)
}

spec fn is_real(shortage: Shortage, proposal: Proposal, regions: [Region], free: [Budget]) -> Bool {
  match shortage {
    :outside_regions(index) =>
      index < proposal.targets.size and is_outside(proposal.targets[index], regions)
    :exhausted(exhausted) => is_short(exhausted.region, proposal, regions, free)
      and exhausted.wanted == wanted_in(exhausted.region, proposal.targets, regions)
      and is_what_was_left(exhausted.left, proposal.needs, free[exhausted.region])
    :ceiling(_, _) | :block(_, _, _) => false
  }
}

pub spec fn is_outside(target: Target, regions: [Region]) -> Bool {
  target.minutes > 0 and every region in regions { not region.area.contains(target.position) }
}

pub spec fn is_short(region: Int, proposal: Proposal, regions: [Region], free: [Budget]) -> Bool {
  0 <= region < free.size
    and wanted_in(region, proposal.targets, regions) > free[region].usable(proposal.needs)
}

// It has just the conditions that would have done, poorest first, with their free minutes.
spec fn is_what_was_left(left: [Remainder], needs: Conditions, free: Budget) -> Bool {
  (every each: Conditions {
    each.meets(needs) == left.any(remainder => remainder.conditions == each)
  })
    and (every remainder in left { remainder.minutes == free.at(remainder.conditions) })
    and every i in 1..left.size { Int(left[i - 1].conditions) < Int(left[i].conditions) }
}

spec fn names_target(shortages: [Shortage], target: Int) -> Bool {
  shortages.any(shortage => shortage is :outside_regions(index) and index == target)
}

spec fn names_region(shortages: [Shortage], region: Int) -> Bool {
  shortages.any(shortage => shortage is :exhausted(exhausted) and exhausted.region == region)
}

spec fn are_in_order(shortages: [Shortage], targets: [Target], regions: [Region]) -> Bool {
  every later in 0..shortages.size {
    every earlier in 0..later {
      place_of(shortages[earlier], targets, regions) < place_of(shortages[later], targets, regions)
    }
  }
}

// Targets outside every region come first, and then regions by the first target that wants them.
spec fn place_of(shortage: Shortage, targets: [Target], regions: [Region]) -> Int {
  match shortage {
    :outside_regions(index) => index
    :exhausted(exhausted) => targets.size + first_to_want(exhausted.region, targets, regions)
    :ceiling(_, _) | :block(_, _, _) => 2 * targets.size
  }
}

spec fn first_to_want(region: Int, targets: [Target], regions: [Region]) -> Int {
  targets.find_where(target => wants(target, region, regions)) else targets.size
}

spec fn wants(target: Target, region: Int, regions: [Region]) -> Bool {
  target.minutes > 0 and find_region(regions, target.position) is some(at) and at == region
}

// The map has what the first `done` targets want from each region, in the order that they asked.
spec fn is_tally(wanted: Map<Size, Int>, targets: [Target], done: Int, regions: [Region]) -> Bool {
  entries = wanted.entry_list()
  0 <= done <= targets.size
    and (every region: Size {
      (wanted.get(region) else 0) == wanted_in(region, targets[..done], regions)
        and wanted.has(region) == (first_to_want(region, targets, regions) < done)
    })
    and (every region, _ in wanted { region < regions.size })
    and every later in 0..entries.size {
      every earlier in 0..later {
        first_to_want(entries[earlier].key, targets, regions)
          < first_to_want(entries[later].key, targets, regions)
      }
    }
}
