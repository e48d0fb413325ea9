fn ceiling(entitled: Int, common: Int?, own: Int? = none, carried: Int = 0) -> i128? {
  partner = Partner {
    name: "A",
    share: 1,
    proposals: [],
    carried_minutes: carried,
    overshoot_percent: own,
  }

  ceiling_of(partner, entitled, Semester {
    regions: [],
    partners: [partner],
    overshoot_percent: common,
  })
}

test "a partner's own overshoot replaces the semester's, and with neither there's no ceiling" {
  expect ceiling(300, 10) == 330
  expect ceiling(300, 10, own: 0) == 300 and ceiling(300, 10, own: 50) == 450
  expect ceiling(300, none, own: 10) == 330
  expect ceiling(300, none) is none
}

test "a ceiling counts what was carried, rounds down, and is never below the entitlement" {
  expect ceiling(300, 10, carried: 400) == 770
  expect ceiling(29, 10) == 31
  expect ceiling(300, 10, carried: -26) == 301
  expect ceiling(300, 10, carried: each(-27, -28, -300, -301, -400)) == 300
}

test "the largest ceiling is exact" {
  expect ceiling(5_400_000_000_000_000_000, 1_000, carried: 60_000_000)
    == 59_400_000_000_660_000_000
}

test "a request is only cut to what's left under a ceiling" {
  expect room_for(60, 270, 330) == 60 and room_for(60, 271, 330) == 59
  expect room_for(60, 330, 330) == 0
  expect room_for(60, 9_000, none) == 60
}
