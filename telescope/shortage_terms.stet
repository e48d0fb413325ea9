// The terms that the claims about shortages are stated in. None of this runs.

part of shortage

// The whole rule for a proposal's shortages: each one is true, none is missing, and they're in
// order. `found` is the minutes that the proposal found, and `got` is those that it was left with.
internal spec fn lists_each_cause_in_order(
  shortages: [Shortage],
  proposal: Proposal,
  regions: [Region],
  free: [Budget],
  room: Int,
  block: Int?,
  found: Int,
  got: Int,
) -> Bool {
  asked = asked_for(proposal)
  lacked_room = room < asked
  lost_to_block = found >= least_useful(proposal) and got < found
  are_all_true = every shortage in shortages {
    match shortage {
      :outside_regions(_) | :exhausted(_) => is_true_of_sky(shortage, proposal, regions, free)
      :ceiling(wanted, told_room) => lacked_room and wanted == asked and told_room == room
      :block(wanted, length, trimmed_to) => lost_to_block
        and wanted == asked
        and block == length
        and trimmed_to == found / length * length
    }
  }

  is_none_missing = names_all_the_sky_lacked(shortages, proposal, regions, free)
    and (if lacked_room { shortages.any(shortage => shortage is :ceiling(_, _)) })
    and (if lost_to_block { shortages.any(shortage => shortage is :block(_, _, _)) })

  are_all_true and is_none_missing and are_in_order(shortages, proposal.targets, regions)
}

// No two have the same place, so none is listed twice.
spec fn are_in_order(shortages: [Shortage], targets: [Target], regions: [Region]) -> Bool {
  every later in 0..shortages.size {
    every earlier in 0..later {
      place_of(shortages[earlier], targets, regions) < place_of(shortages[later], targets, regions)
    }
  }
}

// Targets outside every region come first, and then regions by the first target that wants them.
// Next comes the ceiling, and last the block.
spec fn place_of(shortage: Shortage, targets: [Target], regions: [Region]) -> Int {
  match shortage {
    :outside_regions(index) => index
    :exhausted(exhausted) => targets.size + first_to_want(exhausted.region, targets, regions)
    :ceiling(_, _) => 2 * targets.size + 1
    :block(_, _, _) => 2 * targets.size + 2
  }
}

spec fn names_all_the_sky_lacked(
  shortages: [Shortage],
  proposal: Proposal,
  regions: [Region],
  free: [Budget],
) -> Bool {
  (every index, target in proposal.targets {
    if is_outside(target, regions) { names_target(shortages, index) }
  })
    and every region in 0..free.size {
      if is_short(region, proposal, regions, free) { names_region(shortages, region) }
    }
}

spec fn is_true_of_sky(
  shortage: Shortage,
  proposal: Proposal,
  regions: [Region],
  free: [Budget],
) -> Bool {
  match shortage {
    :outside_regions(index) =>
      index < proposal.targets.size and is_outside(proposal.targets[index], regions)
    :exhausted(exhausted) => is_short(exhausted.region, proposal, regions, free)
      and exhausted.wanted == wanted_in(exhausted.region, proposal.targets, regions)
      and is_what_was_left(exhausted.left, proposal.needs, free[exhausted.region])
    :ceiling(_, _) | :block(_, _, _) => false
  }
}

pub spec fn wanted_in(region: Int, targets: [Target], regions: [Region]) -> Int {
  targets.sum(target => if find_region(regions, target.position) is some(at) and at == region {
    target.minutes
  } else {
    0
  })
}

pub spec fn is_outside(target: Target, regions: [Region]) -> Bool {
  target.minutes > 0 and every region in regions { not region.area.contains(target.position) }
}

pub spec fn is_short(region: Int, proposal: Proposal, regions: [Region], free: [Budget]) -> Bool {
  0 <= region < free.size
    and wanted_in(region, proposal.targets, regions) > free[region].usable(proposal.needs)
}

// It has just the conditions that would have done, poorest first, with their free minutes.
spec fn is_what_was_left(left: [Remainder], needs: Conditions, free: Budget) -> Bool {
  (every each: Conditions {
    each.meets(needs) == left.any(remainder => remainder.conditions == each)
  })
    and (every remainder in left { remainder.minutes == free.at(remainder.conditions) })
    and every i in 1..left.size { Int(left[i - 1].conditions) < Int(left[i].conditions) }
}

spec fn names_target(shortages: [Shortage], target: Int) -> Bool {
  shortages.any(shortage => shortage is :outside_regions(index) and index == target)
}

spec fn names_region(shortages: [Shortage], region: Int) -> Bool {
  shortages.any(shortage => shortage is :exhausted(exhausted) and exhausted.region == region)
}

spec fn first_to_want(region: Int, targets: [Target], regions: [Region]) -> Int {
  targets.find_where(target => wants(target, region, regions)) else targets.size
}

spec fn wants(target: Target, region: Int, regions: [Region]) -> Bool {
  target.minutes > 0 and find_region(regions, target.position) is some(at) and at == region
}

// The map has what the first `done` targets want from each region, in the order that they asked.
spec fn is_tally(wanted: Map<Size, Int>, targets: [Target], done: Int, regions: [Region]) -> Bool {
  entries = wanted.entry_list()
  0 <= done <= targets.size
    and (every region: Size {
      (wanted.get(region) else 0) == wanted_in(region, targets[..done], regions)
        and wanted.has(region) == (first_to_want(region, targets, regions) < done)
    })
    and (every region, _ in wanted { region < regions.size })
    and every later in 0..entries.size {
      every earlier in 0..later {
        first_to_want(entries[earlier].key, targets, regions)
          < first_to_want(entries[later].key, targets, regions)
      }
    }
}
