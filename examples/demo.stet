// Two partners want the same three dark hours.
import telescope
import telescope/budget { Budget }
import telescope/hours { Hours, minutes_down, minutes_up }
import telescope/semester { Partner, Proposal, Region, Semester, Target }
import telescope/sky { Area, Position }

fn look_at_m31(name: Str, time: Hours) -> Proposal {
  m31 = Target {
    name: "M31",
    position: Position { ra: 10.68, dec: 41.27 },
    minutes: minutes_up(time),
  }

  Proposal { name, needs: :dark_average, targets: [m31], minimum: minutes_up(1.5) }
}

fn main() {
  available = Budget.of([(:dark_steady, minutes_down(3.0))])
  autumn = Semester {
    regions: [Region { name: "north", area: Area { dec_from: 0.0 }, available }],
    partners: [
      Partner { name: "Canada", share: 60, proposals: [look_at_m31("CA-1", 2.0)] },
      Partner { name: "Chile", share: 40, proposals: [look_at_m31("CL-1", 2.5)] },
    ],
  }

  program = telescope.merge(autumn)
  for decision in program.decisions {
    name = decision.proposal(autumn).name
    Console.print("{name} gets {decision.award.minutes()} minutes")
    for shortage in decision.award.shortages {
      :exhausted(exhausted) = shortage else continue
      for left in exhausted.left {
        Console.print("  {left.conditions.name} had {left.minutes} left")
      }
    }
  }

  for index, balance in program.balances {
    Console.print("{autumn.partners[index].name} has a balance of {balance.remaining()} minutes")
  }
}
