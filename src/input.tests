import telescope

// These tests misspell and damage the JSON itself, which the builders in cases.tests can't do.
const sample = `
  {
    "regions": [{
      "name": "r", "ra_from": 330, "ra_to": 30, "dec_to": 45, "hours": {"dark": {"poor": 1.999}}
    }],
    "partners": [{"name": "A", "share": 62.5, "proposals": [{
      "name": "p", "moon": "gray", "seeing": "steady", "minimum_hours": 0.501,
      "targets": [{"name": "M31", "ra": 10.68, "dec": 41.27, "hours": 1.001}]
    }]}]
  }
  `

test "available hours round down, and requests and minimums round up" {
  area = Area { ra_from: 330.0, ra_to: 30.0, dec_to: 45.0 }
  target = Target { name: "M31", position: Position { ra: 10.68, dec: 41.27 }, minutes: 61 }
  proposal = Proposal { name: "p", needs: :gray_steady, targets: [target], minimum: 31 }
  expect read_semester(sample) == Semester {
    regions: [Region { name: "r", area, available: Budget.of([(:dark_poor, 119)]) }],
    partners: [Partner { name: "A", share: 62.5, proposals: [proposal] }],
  }
}

test "a region with no edges is the whole sky" {
  source = sample.replace(`"ra_from": 330, "ra_to": 30, "dec_to": 45, `, "")
  expect read_semester(source).regions[0].area
    == Area { ra_from: 0.0, ra_to: 360.0, dec_from: -90.0, dec_to: 90.0 }
}

test "hours go to the conditions that they're listed under" {
  listed = each(Conditions.all)
  source = sample.replace(`"dark": {"poor"`, "\"{listed.moon.name}\": \{\"{listed.seeing.name}\"")
  expect read_semester(source).regions[0].available == Budget.of([(listed, 119)])
}

// Returns the path of what's refused, once `from` in the sample has been changed to `to`.
fn refused(from: Str, to: Str) -> Text? {
  _ = read_semester(sample.replace(from, to)) catch e { return e.path }
  none
}

test "a wrong value or a misspelled name is refused, with its place" {
  expect refused("62.5", each("0", "-1", "0.0000001", "1e30")) == "partners[0].share"
  expect refused("1.999", each("-1", "1000001", "1e999", `"NaN"`)) == "regions[0].hours.dark.poor"
  expect refused("10.68", "361") == "partners[0].proposals[0].targets[0].ra"
  expect refused("41.27", "-91") == "partners[0].proposals[0].targets[0].dec"
  expect refused("gray", "full") == "partners[0].proposals[0].moon"
  expect refused("minimum_hours", "minimum") == "partners[0].proposals[0].minimum"
}

test "hours that are out of range by under a millisecond are still refused" {
  hours = each("-0.0000001", "-1e-300", "1000000.0000001")
  expect refused("1.999", hours) == "regions[0].hours.dark.poor"
  expect refused("1.001", hours) == "partners[0].proposals[0].targets[0].hours"
  expect refused("0.501", hours) == "partners[0].proposals[0].minimum_hours"
}

fn with_carry(minutes: Str) -> Text { `62.5, "carried_minutes": ` + minutes }

test "a carry is a whole number, however it's written" {
  source = sample.replace("62.5", with_carry(each("-45", "-45.0", "-4.5e1")))
  expect read_semester(source).partners[0].carried_minutes == -45
}

test "a carry that isn't whole or is out of range is refused, with its place" {
  wrong = each("1.5", "-1.5", "45.0000000000000000001", "60000001", "-60000001", "1e30", "null")
  expect refused("62.5", with_carry(wrong)) == "partners[0].carried_minutes"
}

test "an overshoot of null is one that's left out" {
  source = sample.replace("62.5", `62.5, "overshoot_percent": null`)
  expect read_semester(source) == read_semester(sample)
}

test "damaged input is refused or merged, and never panics" (position: u16, new_byte: u8?) {
  var source = copy sample.bytes
  index = Int(position) % source.size
  if new_byte is some(byte) { source[index] = byte } else { source.truncate(index) }
  _ = telescope.merge(read_semester(source)) catch _ { return }
}
