import ./samples { proposal, region }

fn regions() -> List<Region> {
  [region(:east, [(:bright_poor, 60), (:dark_steady, 30)]), region(:west, [(:gray_average, 45)])]
}

fn all_free() -> List<Budget> { regions().map(each => each.available) }

test "each target draws on its own region" {
  var free = all_free()
  wide = proposal("wide", :bright_poor, [(:west, 40), (:east, 70)])
  award = book(regions(), edit free, wide, 110, block: none)
  expect award.verdict(wide) == :accepted and award.minutes() == 110
  expect award.grants == [
    Grant { region: 1, time: Budget.of([(:gray_average, 40)]) },
    Grant { region: 0, time: Budget.of([(:bright_poor, 60), (:dark_steady, 10)]) },
  ]
  expect free == [Budget.of([(:dark_steady, 20)]), Budget.of([(:gray_average, 5)])]
}

test "exactly the minimum is enough, and earlier targets get it" {
  var free = all_free()
  deep = proposal("deep", :dark_poor, [(:east, 20), (:east, 20), (:east, 20)], minimum: 30)
  award = book(regions(), edit free, deep, 60, block: none)
  expect award.verdict(deep) == :partial
  expect award.grants.map(grant => grant.time.total()) == [20, 10, 0]
}

test "a minute under the minimum gets nothing, and leaves the time for others" {
  var free = all_free()
  deep = proposal("deep", :dark_poor, [(:east, 60)], minimum: 31)
  award = book(regions(), edit free, deep, 60, block: none)
  expect award.verdict(deep) == :rejected
  expect award.minutes() == 0 and award.obtainable == 30
  expect free == all_free()
}

test "a target outside every region gets nothing, but the others still can" {
  var free = all_free()
  stray = proposal("stray", :bright_poor, [(:gap, 20), (:west, 20)], minimum: 20)
  expect book(regions(), edit free, stray, 40, block: none).grants == [
    Grant { region: none, time: Budget {} },
    Grant { region: 1, time: Budget.of([(:gray_average, 20)]) },
  ]
}

test "the room goes to the targets in their order, across regions" {
  var free = all_free()
  wide =
    proposal("wide", :bright_poor, [(:west, 50), (:gap, 5), (:east, 70), (:east, 5)], minimum: 0)
  award = book(regions(), edit free, wide, 110, block: none)
  expect award.grants.map(grant => grant.time.total()) == [45, 0, 65, 0]
  expect free == [Budget.of([(:dark_steady, 25)]), Budget {}]
}

test "room for a minute under the minimum gets nothing, and leaves the time for others" {
  var free = all_free()
  deep = proposal("deep", :bright_poor, [(:east, 60)], minimum: 31)
  award = book(regions(), edit free, deep, 30, block: none)
  expect award == Award { grants: [], obtainable: 30, shortages: [:ceiling(60, 30)] }
  expect free == all_free()
  expect book(regions(), edit free, deep, 31, block: none).minutes() == 31
}

test "a cut is trimmed in its total, from its last targets and their best conditions" {
  var free = all_free()
  wide = proposal("wide", :bright_poor, [(:west, 7), (:east, 99), (:west, 5)], minimum: 0)
  award = book(regions(), edit free, wide, 111, block: 40)
  expect award.obtainable == 102 and award.minutes() == 80
  expect award.grants.map(grant => grant.time.total()) == [7, 73, 0]
  expect free == [Budget.of([(:dark_steady, 17)]), Budget.of([(:gray_average, 38)])]
}

test "a whole request isn't trimmed, even if it's less than a block" {
  var free = all_free()
  snug = proposal("snug", :bright_poor, [(:west, 45)], minimum: 0)
  expect book(regions(), edit free, snug, 45, block: each(1, 30, 45, 46, 1_440)).minutes() == 45
}

test "a cut that's trimmed to its minimum is kept" {
  var free = all_free()
  deep = proposal("deep", :bright_poor, [(:west, 60)], minimum: 30)
  expect book(regions(), edit free, deep, 60, block: 30).minutes() == 30
}

test "a cut that's trimmed under its minimum, or to nothing, is rejected and books nothing" {
  var free = all_free()
  (minimum, block, trimmed_to) = each((31, 30, 30), (45, 30, 30), (0, 46, 0))
  deep = proposal("deep", :bright_poor, [(:west, 60)], minimum)
  award = book(regions(), edit free, deep, 60, block)
  expect award.verdict(deep) == :rejected and award.obtainable == 45
  expect award.shortages is [:exhausted(_), _]
  expect award.shortages[1] == :block(60, block, trimmed_to)
  expect free == all_free()
}

test "the block isn't blamed if the proposal didn't find its minimum anyway" {
  var free = all_free()
  deep = proposal("deep", :bright_poor, [(:west, 60)], minimum: 46)
  expect book(regions(), edit free, deep, 60, block: 30).shortages is [:exhausted(_)]
}
