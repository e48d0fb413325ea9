import ./samples { proposal, region }

// Nothing is trimmed here. award.tests has the block's shortage.
fn shortages_of(asking: Proposal, room: Int? = none) -> List<Shortage> {
  regions = [
    region(:east, [(:bright_poor, 600), (:dark_steady, 30)]),
    region(:west, [(:dark_average, 45)]),
  ]

  free = regions.map(each => each.available)
  find_shortages(regions, free, asking, room else asking.requested(), none, found: 0, kept: 0)
}

test "a proposal that just fits has no shortage" {
  expect shortages_of(proposal("p", :dark_average, [(:east, 30), (:west, 45)])).is_empty()
}

test "targets that only run short together are one shortage, of the conditions that would do" {
  left = [
    Remainder { conditions: :dark_average, minutes: 0 },
    Remainder { conditions: :dark_steady, minutes: 30 },
  ]

  expect shortages_of(proposal("p", :dark_average, [(:east, 20), (:west, 45), (:east, 11)]))
    == [:exhausted(Exhausted { region: 0, wanted: 31, left })]
}

test "a target outside every region is named, unless it wants no time" {
  expect shortages_of(proposal("p", :bright_poor, [(:gap, 0), (:east, 5), (:gap, 5)]))
    == [:outside_regions(2)]
}

test "stray targets come first, and then regions in the order that time was asked of them" {
  requests: List<(samples.Place, Minutes)> = [
    (:east, 0),
    (:west, 46),
    (:gap, 5),
    (:east, 31),
    (:gap, 5),
    (:west, 1),
  ]
  listed = shortages_of(proposal("p", :dark_average, requests)).map(shortage => match shortage {
    :outside_regions(target) => "target {target}"
    :exhausted(exhausted) => "region {exhausted.region}"
    :ceiling(_, _) => "ceiling"
    :block(_, _, _) => "block"
  })

  expect listed == ["target 2", "target 4", "region 1", "region 0"]
}

test "a ceiling follows the sky's shortages and doesn't change them, whichever had less" {
  asking = proposal("p", :dark_average, [(:gap, 5), (:east, 55)])
  room = each(0, 29, 31, 59)
  expect shortages_of(asking, room) == shortages_of(asking) + [Shortage.ceiling(60, room)]
  expect shortages_of(asking, each(60, 61)).size == 2
}
