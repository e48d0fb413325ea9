// Writes a program as tables for people. Names come from the input, so they only go in table cells,
// where control characters are replaced.
import telescope { Program }
import unicode
import telescope/budget { Budget }
import telescope/conditions { Conditions }
import telescope/semester { Proposal, Semester }
import telescope/shortage { Shortage }

pub fn write(semester: Semester, program: Program) -> Text {
  [
    turns(semester, program),
    bookings(semester, program),
    shortages(semester, program),
    balances(semester, program),
    unbooked(semester, program),
  ].join("\n")
}

fn turns(semester: Semester, program: Program) -> Text {
  var rows: List<List<Text>> = [
    ["Partner", "Proposal", "Verdict", "Requested", "Minimum", "Found", "Accepted"],
  ]
  for decision in program.decisions {
    proposal = decision.proposal(semester)
    rows.push([
      semester.partners[decision.partner].name,
      proposal.name,
      decision.award.verdict(proposal).name,
      clock(proposal.requested()),
      clock(proposal.useful_minimum()),
      clock(decision.award.obtainable),
      clock(decision.award.minutes()),
    ])
  }

  section("Turns", rows, [:left, :left, :left, :right, :right, :right, :right])
}

fn bookings(semester: Semester, program: Program) -> Text {
  var rows: List<List<Text>> = [["Proposal", "Target", "Region", "Time"]]
  for decision in program.decisions {
    proposal = decision.proposal(semester)
    for target, grant in decision.award.grants {
      region = if grant.region is some(at) { semester.regions[at].name } else { "-" }
      rows.push([proposal.name, proposal.targets[target].name, region, list_time(grant.time)])
    }
  }

  section("Bookings", rows)
}

fn shortages(semester: Semester, program: Program) -> Text {
  var rows: List<List<Text>> = [["Proposal", "Region", "Wanted", "Left at its turn"]]
  for decision in program.decisions {
    for shortage in decision.award.shortages {
      rows.push(shortage_row(semester, decision.proposal(semester), shortage))
    }
  }

  section("Shortages", rows, [:left, :left, :right])
}

fn shortage_row(semester: Semester, proposal: Proposal, shortage: Shortage) -> List<Text> {
  match shortage {
    :outside_regions(index) => {
      target = proposal.targets[index]
      [proposal.name, "-", clock(target.minutes), "{target.name} is outside every region"]
    }
    :exhausted(exhausted) => {
      left = exhausted.left.map(each => amount(each.conditions, each.minutes)).join(", ")
      [proposal.name, semester.regions[exhausted.region].name, clock(exhausted.wanted), left]
    }
    :ceiling(wanted, room) => [
      proposal.name,
      "-",
      clock(wanted),
      "room for {clock(room)} under its partner's ceiling",
    ]
    :block(wanted, block, trimmed_to) => [
      proposal.name,
      "-",
      clock(wanted),
      "trimmed to {clock(trimmed_to)} by blocks of {clock(block)}",
    ]
  }
}

fn balances(semester: Semester, program: Program) -> Text {
  var rows: List<List<Text>> = [
    ["Partner", "Entitled", "Carried", "Ceiling", "Accepted", "Balance", "Carry forward"],
  ]
  for partner, balance in program.balances {
    rows.push([
      semester.partners[partner].name,
      clock(balance.entitled),
      clock(balance.carried),
      if balance.ceiling is some(most) { clock(Int(most)) } else { "-" },
      clock(balance.accepted),
      clock(balance.remaining()),
      clock(balance.carry_forward),
    ])
  }

  section("Balances", rows, [:left, :right, :right, :right, :right, :right, :right])
}

fn unbooked(semester: Semester, program: Program) -> Text {
  var rows: List<List<Text>> = [["Region", "Time"]]
  for region, time in program.unbooked {
    rows.push([semester.regions[region].name, list_time(time)])
  }

  section("Unbooked", rows)
}

// The first row holds the headings.
fn section(title: Str, rows: [List<Text>], alignments: [unicode.Align] = []) -> Text {
  if rows.size == 1 {
    "{title}: none\n"
  } else {
    "{title}\n{unicode.format_table(rows, alignments)}"
  }
}

fn list_time(time: Budget) -> Text {
  if time.total() == 0 { return "none" }
  Conditions.all
    .filter(each => time.at(each) > 0)
    .map(each => amount(each, time.at(each)))
    .join(", ")
}

fn amount(of: Conditions, minutes: Int) -> Text {
  "{clock(minutes)} {of.moon.name}/{of.seeing.name}"
}

fn clock(minutes: Int) -> Text {
  sign = if minutes < 0 { "-" } else { "" }
  "{sign}{minutes.abs() / 60}h{(minutes.abs() % 60).zero_pad(2)}m"
}

expect [0, 5, 615, -30].map(clock) == ["0h00m", "0h05m", "10h15m", "-0h30m"]
