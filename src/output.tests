import ./cases { partner, proposal, region, semester_of, target }
import ./input

// One proposal is cut by a target outside every region, and leaves too little for the next.
fn written(overshoot: Str = "", block: Str = "") -> Text {
  north = region("north", [(:dark_average, "1.5"), (:dark_steady, "1")], dec_from: "0")
  m31 = target("M31", "1.75", ra: "10.68", dec: "41.27")
  lmc = target("LMC", "2", ra: "80.89", dec: "-69.76")
  m33 = target("M33", "1", ra: "23.46", dec: "30.66")
  cut = proposal("cut", [m31, lmc], minimum: "1", needs: :gray_poor)
  late = proposal("late", [m33], needs: :dark_average)
  partners = [partner("A", [cut, late], overshoot: overshoot)]
  read = input.read_semester(semester_of([north], partners, block: block))
  write(read, telescope.merge(read))
}

// The JSON below is laid out for a reader, but it's written as one line with no spaces.
fn one_line(laid_out: Str) -> Text { laid_out.words().list().join("") + "\n" }

const expected = `
  {
    "decisions": [
      {
        "partner": "A", "proposal": "cut", "verdict": "partial",
        "requested_minutes": 225, "minimum_minutes": 60, "found_minutes": 105,
        "accepted_minutes": 105, "accepted_hours": 1.75,
        "bookings": [
          {"target": "M31", "region": "north", "time": [
            {"moon": "dark", "seeing": "average", "minutes": 90},
            {"moon": "dark", "seeing": "steady", "minutes": 15}
          ]},
          {"target": "LMC", "time": []}
        ],
        "shortages": [{"target": "LMC", "wanted_minutes": 120, "left": []}]
      },
      {
        "partner": "A", "proposal": "late", "verdict": "rejected",
        "requested_minutes": 60, "minimum_minutes": 60, "found_minutes": 45,
        "accepted_minutes": 0, "accepted_hours": 0,
        "bookings": [],
        "shortages": [{"region": "north", "wanted_minutes": 60, "left": [
          {"moon": "dark", "seeing": "average", "minutes": 0},
          {"moon": "dark", "seeing": "steady", "minutes": 45}
        ]}]
      }
    ],
    "balances": [
      {
        "partner": "A", "entitled_minutes": 150, "carried_minutes": 0, "accepted_minutes": 105,
        "balance_minutes": 45, "carry_forward_minutes": 0
      }
    ],
    "unbooked": [{"region": "north", "time": [{"moon": "dark", "seeing": "steady", "minutes": 45}]}]
  }
  `

test "every part of a program is written" { expect written() == one_line(expected) }

const expected_with_ceiling = `
  {
    "decisions": [
      {
        "partner": "A", "proposal": "cut", "verdict": "partial",
        "requested_minutes": 225, "minimum_minutes": 60, "found_minutes": 105,
        "accepted_minutes": 105, "accepted_hours": 1.75,
        "bookings": [
          {"target": "M31", "region": "north", "time": [
            {"moon": "dark", "seeing": "average", "minutes": 90},
            {"moon": "dark", "seeing": "steady", "minutes": 15}
          ]},
          {"target": "LMC", "time": []}
        ],
        "shortages": [
          {"target": "LMC", "wanted_minutes": 120, "left": []},
          {"wanted_minutes": 225, "room_minutes": 150, "left": []}
        ]
      },
      {
        "partner": "A", "proposal": "late", "verdict": "rejected",
        "requested_minutes": 60, "minimum_minutes": 60, "found_minutes": 45,
        "accepted_minutes": 0, "accepted_hours": 0,
        "bookings": [],
        "shortages": [
          {"region": "north", "wanted_minutes": 60, "left": [
            {"moon": "dark", "seeing": "average", "minutes": 0},
            {"moon": "dark", "seeing": "steady", "minutes": 45}
          ]},
          {"wanted_minutes": 60, "room_minutes": 45, "left": []}
        ]
      }
    ],
    "balances": [
      {
        "partner": "A", "entitled_minutes": 150, "carried_minutes": 0, "ceiling_minutes": 150,
        "accepted_minutes": 105, "balance_minutes": 45, "carry_forward_minutes": 0
      }
    ],
    "unbooked": [{"region": "north", "time": [{"moon": "dark", "seeing": "steady", "minutes": 45}]}]
  }
  `

test "a ceiling is written in the balance, and its shortage has no region or target" {
  expect written(overshoot: "0") == one_line(expected_with_ceiling)
}

test "a block's shortage has no region, target or room" {
  expect written(block: "50").contains(
    `"shortages":[{"target":"LMC","wanted_minutes":120,"left":[]},`
      + `{"wanted_minutes":225,"block_minutes":50,"trimmed_to_minutes":100,"left":[]}]`
  )
}
