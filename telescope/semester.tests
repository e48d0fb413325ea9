import ./samples { partner, proposal, region }

fn problem_with_regions(take regions: List<Region>) -> Problem? {
  Semester { regions, partners: [] }.problem()
}

fn problem_with_partners(take partners: List<Partner>) -> Problem? {
  Semester { regions: [], partners }.problem()
}

test "regions may touch, but not overlap, be empty or share a name" {
  east = region(:east, [])
  expect problem_with_regions([east, region(:west, [])]) is none
  expect problem_with_regions([east, east]) == :repeated_region("east")
  expect problem_with_regions([east, Region { ..east, name: "all", area: Area {} }])
    == :overlapping_regions("east", "all")
  expect problem_with_regions([Region { ..east, area: Area { ra_to: 0.0 } }])
    == :empty_region("east")
}

test "partners and proposals can't be listed twice" {
  joint = proposal("joint", :bright_poor, [(:east, 60)])
  expect problem_with_partners([partner("A", 1, []), partner("A", 2, [])]) == :repeated_partner("A")
  expect problem_with_partners([partner("A", 1, [joint]), partner("B", 1, [joint])])
    == :repeated_proposal("joint")
}

fn problem_with_proposal(minutes: [Minutes], minimum: Minutes?) -> Problem? {
  requests = minutes.map(amount => (samples.Place.east, amount))
  problem_with_partners([partner("A", 1, [proposal("p", :bright_poor, requests, minimum)])])
}

test "a proposal has to ask for some time, and for at least its minimum" {
  expect problem_with_proposal([], none) == :nothing_requested("p")
  expect problem_with_proposal([0], 0) == :nothing_requested("p")
  expect problem_with_proposal([20, 40], 61) == :minimum_above_request("p")
  expect problem_with_proposal([20, 40], each(0, 60)) is none
}

fn problem_with_carries(first: Int, second: Int) -> Problem? {
  problem_with_partners([partner("A", 1, [], carried: first), partner("B", 1, [], carried: second)])
}

test "the carried minutes have to add up to 0" {
  expect problem_with_carries(45, -45) is none
  expect problem_with_carries(45, -38) == :unbalanced_carries(7)
  expect problem_with_carries(-max_carried, -max_carried) == :unbalanced_carries(-120_000_000)
}

test "each problem is put in its own words" {
  expect Problem.repeated_region("r").text() == `two regions are named "r"`
  expect Problem.repeated_partner("A").text() == `two partners are named "A"`
  expect Problem.repeated_proposal("p").text() == `two proposals are named "p"`
  expect Problem.empty_region("r").text() == `region "r" covers no sky`
  expect Problem.overlapping_regions("r", "s").text() == `regions "r" and "s" overlap`
  expect Problem.nothing_requested("p").text() == `proposal "p" asks for no time`
  expect Problem.minimum_above_request("p").text()
    == `proposal "p" has a minimum above what it asks for`
  expect Problem.unbalanced_carries(-7).text()
    == "the partners' carried minutes add up to -7, and not to 0"
  expect Problem.block_out_of_range(1_800).text()
    == "the semester has a block of 1800 minutes, which must be from 1 to 1,440"
  expect Problem.overshoot_out_of_range(none, -5).text()
    == "the semester has an overshoot of -5 percent, which must be from 0 to 1,000"
  expect Problem.overshoot_out_of_range("B", 1_001).text()
    == `partner "B" has an overshoot of 1001 percent, which must be from 0 to 1,000`
  expect Problem.carry_out_of_range("A", 60_000_001).text()
    == `partner "A" carries 60000001 minutes, which must be from -60,000,000 to 60,000,000`
}

test "the useful minimum is the whole request unless it's stated, and is never 0" {
  expect proposal("p", :bright_poor, [(:east, 20), (:west, 40)]).useful_minimum() == 60
  expect proposal("p", :bright_poor, [(:east, 60)], 45).useful_minimum() == 45
  expect proposal("p", :bright_poor, [(:east, 60)], 0).useful_minimum() == 1
}
