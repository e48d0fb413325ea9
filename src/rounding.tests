// Merges semesters whose hours aren't whole minutes, starting from their JSON.
import telescope
import telescope/award { Verdict }
import ./input

// What became of a semester's only proposal, in minutes.
data Outcome {
  verdict: Verdict,
  requested: Int,
  minimum: Int,
  booked: List<Int> = [],            // For each target.
  shortages: List<(Int, Int)> = [],  // What was wanted, and what was left.
  entitled: Int,
  balance: Int = 0,
  unbooked: Int = 0,
}

// The semester has one region and one partner, and all of its time is dark and steady.
fn outcome(available: Str, targets: [Str], minimum: Str = "null") -> Outcome {
  entries = targets.map(hours => `{"name": "t", "ra": 0, "dec": 0, "hours": ` + hours + "}")
  source = `
    {
      "regions": [{"name": "sky", "hours": {"dark": {"steady": AVAILABLE}}}],
      "partners": [{"name": "A", "share": 1, "proposals": [{
        "name": "p", "moon": "dark", "seeing": "steady", "minimum_hours": MINIMUM,
        "targets": [TARGETS]
      }]}]
    }
    `
  with_hours = source.replace("AVAILABLE", available).replace("MINIMUM", minimum)
  semester = input.read_semester(with_hours.replace("TARGETS", entries.join(", ")))
  program = telescope.merge(semester)
  proposal = semester.partners[0].proposals[0]
  given = program.decisions[0].award
  Outcome {
    verdict: given.verdict(proposal),
    requested: proposal.requested(),
    minimum: proposal.useful_minimum(),
    booked: given.grants.map(grant => grant.time.total()),
    shortages: given.shortages.map(shortage => {
      :exhausted(exhausted) = shortage else panic("the region is the whole sky")
      (Int(exhausted.wanted), exhausted.left.sum(each => each.minutes))
    }),
    entitled: program.balances[0].entitled,
    balance: program.balances[0].remaining(),
    unbooked: program.unbooked[0].total(),
  }
}

fn accepted(booked: [Int], available: Int) -> Outcome {
  Outcome {
    verdict: :accepted,
    requested: booked.sum(),
    minimum: booked.sum(),
    booked,
    entitled: available,
    balance: available - booked.sum(),
    unbooked: available - booked.sum(),
  }
}

fn rejected(requested: Int, available: Int) -> Outcome {
  Outcome {
    verdict: :rejected,
    requested,
    minimum: requested,
    shortages: [(requested, available)],
    entitled: available,
    balance: available,
    unbooked: available,
  }
}

test "a minimum that a script summed from the targets isn't above them" {
  expect outcome("1", ["0.1", "0.2"], minimum: "0.30000000000000004")
    == accepted([6, 12], available: 60)
  expect outcome("1", ["0.1", "0.2"], minimum: "0.301") fails :minimum_above_request("p")
}

test "a target's last digit doesn't ask for another minute" {
  expect outcome("0.3", ["0.30000000000000004"]) == accepted([18], available: 18)
}

test "a region's last digit doesn't lose it a minute" {
  expect outcome("0.7999999999999999", ["0.8"]) == accepted([48], available: 48)
}

test "a minimum's last digit doesn't cost a proposal its partial grant" {
  expect outcome("0.3", ["1"], minimum: "0.30000000000000004") == Outcome {
    verdict: :partial,
    requested: 60,
    minimum: 18,
    booked: [18],
    shortages: [(60, 18)],
    entitled: 18,
  }
}

test "hours that are 0.72 milliseconds off a minute are that minute" {
  expect outcome("0.9999998", ["1.0000002"]) == accepted([60], available: 60)
}

test "hours that are 1.08 milliseconds off a minute round to the safe side" {
  expect outcome("1", ["1.0000003"]) == rejected(61, available: 60)
  expect outcome("0.9999997", ["1"]) == rejected(60, available: 59)
}

test "a target of under a millisecond asks for no time" {
  expect outcome("1", ["0.5", "0.0000001"]) == accepted([30, 0], available: 60)
  expect outcome("1", ["0.0000001"]) fails :nothing_requested("p")
}

test "the limit is still a millisecond at a million hours" {
  expect outcome("999999.9999999999", ["1000000"]) == accepted([60_000_000], available: 60_000_000)
  expect outcome("999999.999999", ["1000000"]) == rejected(60_000_000, available: 59_999_999)
}

test "each target's padding is charged, and counts toward the minimum" {
  half_minutes = List<Str>.filled(600, "0.008333333333333333")
  expect outcome("10", half_minutes, minimum: "10") == accepted(List.filled(600, 1), available: 600)
}
