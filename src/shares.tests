// Rounds long shares, from a semester's JSON to the JSON that's written for it.
import ./cases { ask, merged, partner, sky }

test "shares that a script worked out are read to the nearest millionth" {
  thirds = [
    partner("A", [], share: "33.333333333333336"),
    partner("B", [], share: "66.66666666666667"),
  ]
  expect merged(sky("100", thirds)).entitled() == [2_000, 4_000]
}

test "turns go by the rounded shares" {
  (share_of_a, share_of_b, first) =
    each(("7", "7.000000000000001", "A-1"), ("0.007812", "0.0078125", "B-1"))
  partners = [
    partner("A", [ask("A-1", "1")], share: share_of_a),
    partner("B", [ask("B-1", "1")], share: share_of_b),
  ]
  expect merged(sky("100", partners)).decisions[0].proposal == first
}
