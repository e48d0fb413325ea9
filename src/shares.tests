import ./cases { ask, merged, partner, sky }
import ./input

fn share_of(written: Str) -> Share {
  input.read_semester(sky("1", [partner("A", [], share: written)])).partners[0].share
}

fn place_refused(written: Str) -> Text? {
  _ = share_of(written) catch e { return e.path }
  none
}

type Positive = Int where it > 0

test "any share of six places keeps its exact value, however it's written" (units: Positive) {
  share = Weight.units(each(units, 1, Int.max_value()))
  expect share_of(each("{share}", "{share}000", "{share.units}e-6", "\"{share}\"")) == share
}

// These have at most 15 digits, which a float can hold.
type Billionths = Int where 1_000_000 <= it < 1_000_000_000_000_000

test "any long share from 0.001 is read as the nearest millionth, halves up" (drawn: Billionths) {
  half = drawn / 1_000 * 1_000 + 500
  billionths = each(drawn, half - 1, half, half + 1)
  plain = "{billionths / 1_000_000_000}.{(billionths % 1_000_000_000).zero_pad(9)}"
  expect share_of(each(plain, "{billionths}e-9", "\"{plain}\"")).units == (billionths + 500) / 1_000
}

type Count = Int where 1 <= it <= 100_000

test "any percentage from a script is read as the nearest millionth" (part: Count, whole: Count) {
  units = share_of("{F64(100 * part) / F64(whole)}").units
  expect units == (200_000_000 * part + whole) / (2 * whole)
}

test "a long share is refused if it's under 0.001, though one of six places isn't" {
  wrong = each("0.0009999", "9.999e-4", `"0.0009999"`, "0.0000005", "-33.333333333333336")
  expect place_refused(wrong) == "partners[0].share"
  expect share_of("0.000999") == 0.000999 and share_of("0.0010000001") == 0.001
}

test "rounding doesn't let in a share that's too large, or isn't a number" {
  wrong = each(
    "9223372036854.775808",
    "9223372036854.7758075",
    "1e99999999999999999999",
    `"1e2"`,
    `"NaN"`,
    "null",
    "[1]",
  )
  expect place_refused(wrong) == "partners[0].share"
  expect share_of("9223372036854.7758074") >= 9_223_372_036_854.775
}

test "shares that a script worked out are read to the nearest millionth" {
  thirds = [
    partner("A", [], share: "33.333333333333336"),
    partner("B", [], share: "66.66666666666667"),
  ]
  expect merged(sky("100", thirds)).entitled() == [2_000, 4_000]
}

test "turns go by the rounded shares" {
  (share_of_a, share_of_b, first) =
    each(("7", "7.000000000000001", "A-1"), ("0.007812", "0.0078125", "B-1"))
  partners = [
    partner("A", [ask("A-1", "1")], share: share_of_a),
    partner("B", [ask("B-1", "1")], share: share_of_b),
  ]
  expect merged(sky("100", partners)).decisions[0].proposal == first
}
