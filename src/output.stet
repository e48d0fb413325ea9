// Writes a program as JSON, for other software. Time is in whole minutes, so that it adds up
// exactly.
import json { Json }
import telescope { Decision, Program }
import telescope/award { Verdict }
import telescope/budget { Budget }
import telescope/conditions { Conditions, Moon, Seeing }
import telescope/hours { in_hours }
import telescope/semester { Proposal, Semester }
import telescope/shortage { Shortage }

data ProgramEntry is Json {
  decisions: List<DecisionEntry>,
  balances: List<BalanceEntry>,
  unbooked: List<RegionEntry>,
}

data DecisionEntry {
  partner: Text,
  proposal: Text,
  verdict: Verdict,
  requested_minutes: Int,
  minimum_minutes: Int,
  found_minutes: Int,
  accepted_minutes: Int,
  accepted_hours: F64,
  bookings: List<BookingEntry>,
  shortages: List<ShortageEntry>,
}

data BookingEntry { target: Text, region: Text?, time: List<Amount> }

// This has a region, a target that's outside every region, the room under a ceiling, or a block.
data ShortageEntry {
  region: Text? = none,
  target: Text? = none,
  wanted_minutes: Int,
  room_minutes: Int? = none,
  block_minutes: Int? = none,
  trimmed_to_minutes: Int? = none,
  left: List<Amount>,
}

data BalanceEntry {
  partner: Text,
  entitled_minutes: Int,
  carried_minutes: Int,
  ceiling_minutes: Int?,  // An i128 would be written in quotes.
  accepted_minutes: Int,
  balance_minutes: Int,
  carry_forward_minutes: Int,
}

data RegionEntry { region: Text, time: List<Amount> }
data Amount { moon: Moon, seeing: Seeing, minutes: Int }

pub fn write(semester: Semester, program: Program) -> Text {
  decisions = program.decisions.map(decision => decision_entry(semester, decision))
  var balances = List<BalanceEntry>(), unbooked = List<RegionEntry>()
  for partner, balance in program.balances {
    balances.push(BalanceEntry {
      partner: semester.partners[partner].name,
      entitled_minutes: balance.entitled,
      carried_minutes: balance.carried,
      ceiling_minutes: balance.ceiling.map(most => Int(most)),
      accepted_minutes: balance.accepted,
      balance_minutes: balance.remaining(),
      carry_forward_minutes: balance.carry_forward,
    })
  }

  for region, time in program.unbooked {
    unbooked.push(RegionEntry { region: semester.regions[region].name, time: amounts(time) })
  }

  json.encode(ProgramEntry { decisions, balances, unbooked }) + "\n"
}

fn decision_entry(semester: Semester, decision: Decision) -> DecisionEntry {
  proposal = decision.proposal(semester)
  var bookings = List<BookingEntry>()
  for target, grant in decision.award.grants {
    bookings.push(BookingEntry {
      target: proposal.targets[target].name,
      region: grant.region.map(at => semester.regions[at].name),
      time: amounts(grant.time),
    })
  }

  DecisionEntry {
    partner: semester.partners[decision.partner].name,
    proposal: proposal.name,
    verdict: decision.award.verdict(proposal),
    requested_minutes: proposal.requested(),
    minimum_minutes: proposal.useful_minimum(),
    found_minutes: decision.award.obtainable,
    accepted_minutes: decision.award.minutes(),
    accepted_hours: in_hours(decision.award.minutes()),
    bookings,
    shortages: decision.award.shortages.map(each => shortage_entry(semester, proposal, each)),
  }
}

fn shortage_entry(semester: Semester, proposal: Proposal, shortage: Shortage) -> ShortageEntry {
  match shortage {
    :outside_regions(index) => {
      target = proposal.targets[index]
      ShortageEntry { target: target.name, wanted_minutes: target.minutes, left: [] }
    }
    :exhausted(exhausted) => ShortageEntry {
      region: semester.regions[exhausted.region].name,
      wanted_minutes: exhausted.wanted,
      left: exhausted.left.map(each => amount(each.conditions, each.minutes)),
    }
    :ceiling(wanted, room) => ShortageEntry { wanted_minutes: wanted, room_minutes: room, left: [] }
    :block(wanted, block, trimmed_to) => ShortageEntry {
      wanted_minutes: wanted,
      block_minutes: block,
      trimmed_to_minutes: trimmed_to,
      left: [],
    }
  }
}

fn amounts(time: Budget) -> List<Amount> {
  Conditions.all.filter(each => time.at(each) > 0).map(each => amount(each, time.at(each)))
}

fn amount(of: Conditions, minutes: Int) -> Amount {
  Amount { moon: of.moon, seeing: of.seeing, minutes }
}
