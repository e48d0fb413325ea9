// Books time for targets, from a semester's JSON to the JSON that's written for it.
import ./cases { Amount, ask, merged, partner, proposal, region, semester_of, sky, target }

test "a target that's listed twice is booked twice, and names may differ by just a space" {
  twice = proposal("A-1", [target("M31", "3"), target("M31", "3")])
  program = merged(sky("10", [partner("A", [twice]), partner("B", [ask("A-1 ", "1")])]))
  expect program.turns() == ["A-1 accepted, found 360, got 360", "A-1  accepted, found 60, got 60"]
  expect program.decisions[0].booked() == ["M31 180 dark/steady", "M31 180 dark/steady"]
  expect program.remaining() == [-60, 240]
}

test "bright/steady time is used before dark/poor, even if a later proposal needs steady air" {
  program = merged(
    semester_of(
      [region("sky", [(:bright_steady, "1"), (:dark_poor, "1")])],
      [
        partner("A", [proposal("A-1", [target("t", "1")], needs: :bright_poor)]),
        partner("B", [proposal("B-1", [target("t", "1")], needs: :bright_steady)]),
      ],
    )
  )
  expect program.turns()
    == ["A-1 accepted, found 60, got 60", "B-1 rejected, found 0, got 0 (sky: 60 wanted, 0 left)"]
  expect program.decisions[0].booked() == ["t 60 bright/steady"]
  expect program.decisions[1].shortages[0].left
    == ["bright", "gray", "dark"].map(moon => Amount { moon, seeing: "steady", minutes: 0 })
  expect program.unbooked[0].time == [Amount { moon: "dark", seeing: "poor", minutes: 60 }]
}
