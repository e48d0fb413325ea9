import ./input

const source = `
  {
    "regions": [{"name": "north", "dec_from": 0, "hours": {"dark": {"average": 1.5, "steady": 1}}}],
    "partners": [{"name": "A", "share": 1, "proposals": [
      {"name": "cut", "moon": "gray", "seeing": "poor", "minimum_hours": 1, "targets": [
        {"name": "M31", "ra": 10.68, "dec": 41.27, "hours": 1.75},
        {"name": "LMC", "ra": 80.89, "dec": -69.76, "hours": 2}
      ]},
      {"name": "late", "moon": "dark", "seeing": "average", "targets": [
        {"name": "M33", "ra": 23.46, "dec": 30.66, "hours": 1}
      ]}
    ]}]
  }
  `

const expected = `
  {
    "decisions": [
      {
        "partner": "A", "proposal": "cut", "verdict": "partial",
        "requested_minutes": 225, "minimum_minutes": 60, "found_minutes": 105,
        "accepted_minutes": 105, "accepted_hours": 1.75,
        "bookings": [
          {"target": "M31", "region": "north", "time": [
            {"moon": "dark", "seeing": "average", "minutes": 90},
            {"moon": "dark", "seeing": "steady", "minutes": 15}
          ]},
          {"target": "LMC", "time": []}
        ],
        "shortages": [{"target": "LMC", "wanted_minutes": 120, "left": []}]
      },
      {
        "partner": "A", "proposal": "late", "verdict": "rejected",
        "requested_minutes": 60, "minimum_minutes": 60, "found_minutes": 45,
        "accepted_minutes": 0, "accepted_hours": 0,
        "bookings": [],
        "shortages": [{"region": "north", "wanted_minutes": 60, "left": [
          {"moon": "dark", "seeing": "average", "minutes": 0},
          {"moon": "dark", "seeing": "steady", "minutes": 45}
        ]}]
      }
    ],
    "balances": [
      {
        "partner": "A", "entitled_minutes": 150, "carried_minutes": 0, "accepted_minutes": 105,
        "balance_minutes": 45, "carry_forward_minutes": 0
      }
    ],
    "unbooked": [{"region": "north", "time": [{"moon": "dark", "seeing": "steady", "minutes": 45}]}]
  }
  `

test "every part of a program is written" {
  read = input.read_semester(source)
  expect write(read, telescope.merge(read)) == expected.replace(" ", "").replace("\n", "") + "\n"
}

test "a ceiling is written in the balance, and its shortage has no region or target" {
  read = input.read_semester(source.replace(`"share": 1`, `"share": 1, "overshoot_percent": 0`))
  late = `"minutes":45}]}`
  with_ceiling = expected
    .replace(" ", "")
    .replace("\n", "")
    .replace(`"carried_minutes":0,`, `"carried_minutes":0,"ceiling_minutes":150,`)
    .replace(`"left":[]}`, `"left":[]},{"wanted_minutes":225,"room_minutes":150,"left":[]}`)
    .replace(late + "]}],", late + `,{"wanted_minutes":60,"room_minutes":45,"left":[]}]}],`)
  expect write(read, telescope.merge(read)) == with_ceiling + "\n"
}

test "a block's shortage has no region, target or room" {
  read = input.read_semester(source.replace(`"regions"`, `"block_minutes": 50, "regions"`))
  expect write(read, telescope.merge(read)).contains(
    `"shortages":[{"target":"LMC","wanted_minutes":120,"left":[]},`
      + `{"wanted_minutes":225,"block_minutes":50,"trimmed_to_minutes":100,"left":[]}]`
  )
}
