fn standing(
  share: Share,
  minutes: TotalMinutes,
  waiting: Size = 1,
  carried: ValidCarry = 0,
) -> Standing {
  Standing { share, carried, minutes, waiting }
}

test "the smallest fraction goes next, and not the fewest minutes or the most still owed" {
  expect next_partner([standing(10, 20), standing(90, 170)]) == 1
  expect next_partner([standing(90, 190), standing(10, 20)]) == 1
}

test "a tie goes to the larger share, and then to the first listed" {
  expect next_partner([standing(1, 0), standing(3, 0), standing(3, 0)]) == 1
  expect next_partner([standing(0.1, 10), standing(0.3, 30)]) == 1
}

test "fractions are compared exactly, however large their parts" {
  larger = standing(9_000_000_000_000.000001, 60_000_000)
  expect next_partner([larger, standing(9_000_000_000_000, 59_999_999)]) == 1
}

test "a partner with no proposals left is passed over" {
  expect next_partner([standing(1, 0, waiting: 0), standing(1, 600)]) == 1
  expect next_partner([standing(1, 0, waiting: 0)]) is none
  expect next_partner([]) is none
}

test "a debt counts as time that's been given, and being owed time as the opposite" {
  expect next_partner([standing(3, 0, carried: -45), standing(1, 0, carried: 45)]) == 1
  expect next_partner([standing(1, 60, carried: 45), standing(3, 0, carried: -45)]) == 1
  expect next_partner([standing(1, 59, carried: 45), standing(3, 0, carried: -45)]) == 0
}

test "of two that are owed the same, the smaller share is further behind" {
  expect next_partner([standing(3, 0, carried: 30), standing(1, 0, carried: 30)]) == 1
}
