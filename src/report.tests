import ./cases { partner, proposal, region, semester_of, target }
import ./input

// One proposal overdraws its partner's share, and still has a target that's cut, one outside every
// region, and one in a region with nothing that it can use.
fn tables(debt: Int = 0, overshoot: Str = "") -> Text {
  east = region("east", [(:dark_steady, "2")], ra_to: "120")
  west = region("west", [(:gray_poor, "1")], ra_from: "240")
  targets = [
    target("M31", "2.5", ra: "10.68", dec: "41.27"),
    target("M87", "0.5", ra: "187.71", dec: "12.39"),
    target("M13", "1", ra: "250.42", dec: "36.46"),
  ]
  wide = proposal("wide", targets, minimum: "1", needs: :dark_average)
  read = input.read_semester(
    semester_of(
      [east, west],
      [
        partner("A", [wide], carried: "{-debt}", overshoot: overshoot),
        partner("B", [], carried: "{debt}"),
      ],
    )
  )
  write(read, telescope.merge(read))
}

const expected = `
  Turns
  Partner  Proposal  Verdict  Requested  Minimum  Found  Accepted
  A        wide      partial      4h00m    1h00m  2h00m     2h00m

  Bookings
  Proposal  Target  Region  Time
  wide      M31     east    2h00m dark/steady
  wide      M87     -       none
  wide      M13     west    none

  Shortages
  Proposal  Region  Wanted  Left at its turn
  wide      -        0h30m  M87 is outside every region
  wide      east     2h30m  0h00m dark/average, 2h00m dark/steady
  wide      west     1h00m  0h00m dark/average, 0h00m dark/steady

  Balances
  Partner  Entitled  Carried  Ceiling  Accepted  Balance  Carry forward
  A           1h30m    0h00m        -     2h00m   -0h30m         -1h00m
  B           1h30m    0h00m        -     0h00m    1h30m          1h00m

  Unbooked
  Region  Time
  east    none
  west    1h00m gray/poor
  `

test "the tables show what went without, and a partner that's over its share" {
  expect tables() == expected + "\n"
}

const held_to_ceiling = `
  Shortages
  Proposal  Region  Wanted  Left at its turn
  wide      -        0h30m  M87 is outside every region
  wide      east     2h30m  0h00m dark/average, 2h00m dark/steady
  wide      west     1h00m  0h00m dark/average, 0h00m dark/steady
  wide      -        4h00m  room for 1h32m under its partner's ceiling

  Balances
  Partner  Entitled  Carried  Ceiling  Accepted  Balance  Carry forward
  A           1h30m   -0h10m    1h32m     1h32m   -0h12m         -0h56m
  B           1h30m    0h10m        -     0h00m    1h40m          0h56m
  `

test "the tables show what was carried, and tell a ceiling from a region" {
  expect tables(debt: 10, overshoot: "15").contains(held_to_ceiling)
}
