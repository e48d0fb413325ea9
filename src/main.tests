// These tests run the real main on a simulated machine.
import server/scenarios { CommandResult, run_command, start_command }
import ./cases { partner, proposal, sky, target }

const example: Str = embed "../examples/semester.json"
const example_report: Str = embed "../examples/report.txt"
const next_example: Str = embed "../examples/next-semester.json"

fn with_tool(scene: fn()) {
  scenarios.run(main, autostart: false, files: [("semester.json", example)], scene)
}

test "the example gives its report, from a file or from standard input" with scenarios {
  with_tool(() => {
    expect run_command("semester.json") == CommandResult { stdout: example_report }
    expect run_command(each("", "-"), input: example) == CommandResult { stdout: example_report }
  })
}

test "the first example's carry forwards go into the second, as README.md shows" with scenarios {
  with_tool(() => {
    first = input.read_semester(example)
    expect telescope.merge(first).balances.map(balance => balance.carry_forward)
      == input.read_semester(next_example).partners.map(partner => Int(partner.carried_minutes))
    expect run_command("", input: next_example).stdout.contains(`
      Proposal  Region  Wanted  Left at its turn
      CA-4      -       13h00m  room for 12h00m under its partner's ceiling

      Balances
      Partner  Entitled  Carried  Ceiling  Accepted  Balance  Carry forward
      Canada     12h00m   -1h06m   12h00m    12h00m   -1h06m         -1h42m
      Chile       8h00m    1h06m   10h00m     7h00m    2h06m          1h42m
      `)
  })
}

test "blocks trim the second example's partial grant, as README.md shows" with scenarios {
  with_tool(() => {
    in_blocks = next_example.replace(`"regions"`, `"block_minutes": 50, "regions"`)
    tables = run_command("", input: in_blocks).stdout
    expect tables.contains(`
      Partner  Proposal  Verdict   Requested  Minimum   Found  Accepted
      Chile    CL-3      accepted      7h00m    7h00m   7h00m     7h00m
      Canada   CA-4      partial      13h00m    6h00m  12h00m    11h40m
      `)
    expect tables.contains(`
      Proposal  Region  Wanted  Left at its turn
      CA-4      -       13h00m  room for 12h00m under its partner's ceiling
      CA-4      -       13h00m  trimmed to 11h40m by blocks of 0h50m
      `)
  })
}

test "blocks that divide a partial grant exactly don't change the report" with scenarios {
  with_tool(() => {
    in_blocks = next_example.replace(`"regions"`, `"block_minutes": 30, "regions"`)
    expect run_command("", input: in_blocks) == run_command("", input: next_example)
  })
}

test "an empty semester has empty sections" with scenarios {
  with_tool(() => {
    expect run_command("", input: `{"regions": [], "partners": []}`) == CommandResult {
      stdout: "Turns: none\n\nBookings: none\n\nShortages: none\n\nBalances: none\n\nUnbooked: none\n",
    }

    expect run_command("--json", input: `{"regions": [], "partners": []}`)
      == CommandResult { stdout: `{"decisions":[],"balances":[],"unbooked":[]}` + "\n" }
  })
}

test "a target outside every region is named" with scenarios {
  with_tool(() => {
    result = run_command("", input: example.replace("187.71", "300"))
    expect result.stdout.contains("CA-2      -       12h00m  M87 is outside every region\n")
  })
}

test "a name can't put control characters on the terminal" with scenarios {
  with_tool(() => {
    expect not run_command("", input: example.replace("CA-", `\u001b`)).stdout.has(27)
    result = run_command("", input: example.replace("CA-", `\u001b`).replace("CL-", `\u001b`))
    expect result.exit_code == 1 and not result.stderr.has(27)
  })
}

fn failure(exit_code: u8, message: Str) -> CommandResult {
  CommandResult { exit_code, stderr: "telescope-time: {message}\n" }
}

test "a wrong semester exits with 1, and a missing one with 2" with scenarios {
  with_tool(() => {
    expect run_command("", input: example.replace(`"share": 40`, `"share": 0`))
      == failure(1, `"partners[1].share": must be above 0`)
    expect run_command("", input: example.replace(`"ra_from": 150`, `"ra_from": 80`))
      == failure(1, `regions "autumn" and "spring" overlap`)
    expect run_command("x") == failure(2, `"x": no such file or folder`)
  })
}

test "a share that can't be rounded exits with 1, and gives its place" with scenarios {
  with_tool(() => {
    share = each("0.0009999", "-33.333333333333336")
    expect run_command("", input: sky("10", [partner("A", []), partner("B", [], share)]))
      == failure(1, `"partners[1].share": must have at most 6 digits after the point`)
  })
}

test "a wrong share is only reported if every other field is right" with scenarios {
  with_tool(() => {
    (dec, message) = each(
      ("91", `"partners[1].proposals[0].targets[0].dec": must be from -90 to 90 degrees`),
      ("90", `"partners[0].share": must be above 0`),
    )
    polar = proposal("B-1", [target("t", "1", dec: dec)])
    partners = [partner("A", [], share: "0"), partner("B", [polar])]
    expect run_command("", input: sky("10", partners)) == failure(1, message)
  })
}

fn two_half_hours(minimum: Str) -> Text {
  targets = [target("T1", "0.5000002"), target("T2", "0.5000002")]
  sky("10", [partner("A", [proposal("A-1", targets, minimum)]), partner("B", [])])
}

test "a minimum that's above the request once each figure is rounded exits with 1" with scenarios {
  with_tool(() => {
    expect cases.merged(two_half_hours(minimum: "1")).turns() == ["A-1 accepted, found 60, got 60"]
    expect run_command("", input: two_half_hours(minimum: "1.0000004"))
      == failure(1, `proposal "A-1" has a minimum above what it asks for`)
  })
}

test "a reader that goes away ends the tool with 141" with scenarios {
  with_tool(() => {
    process = start_command("semester.json")
    process.close_output()
    expect process.wait_for_exit(1m) == 141
  })
}

fn with_carries(of_a: Str, of_b: Str) -> Text {
  sky("10", [partner("A", [], carried: of_a), partner("B", [], carried: of_b)])
}

test "carries that don't add up to 0, aren't whole or are out of range exit with 1" with scenarios {
  with_tool(() => {
    expect run_command("", input: with_carries("45", "-38"))
      == failure(1, "the partners' carried minutes add up to 7, and not to 0")
    expect run_command("", input: with_carries("1.5", "-1.5"))
      == failure(1, `"partners[0].carried_minutes": must be a whole number`)
    expect run_command("", input: with_carries("60000001", "-60000001"))
      == failure(1, `"partners[0].carried_minutes": must be from -60,000,000 to 60,000,000 minutes`)
  })
}

test "a wrong overshoot exits with 1, for the semester or for a partner" with scenarios {
  with_tool(() => {
    (percent, reason) = each(
      ("-1", "must be from 0 to 1,000 percent"),
      ("2.5", "must be a whole number"),
      ("1001", "must be from 0 to 1,000 percent"),
    )
    expect run_command("", input: sky("10", [], overshoot: percent))
      == failure(1, "\"overshoot_percent\": {reason}")
    partners = [partner("A", []), partner("B", [], overshoot: percent)]
    expect run_command("", input: sky("10", partners))
      == failure(1, "\"partners[1].overshoot_percent\": {reason}")
  })
}

test "a wrong block exits with 1" with scenarios {
  with_tool(() => {
    (minutes, reason) = each(
      ("0", "must be from 1 to 1,440 minutes"),
      ("-30", "must be from 1 to 1,440 minutes"),
      ("7.5", "must be a whole number"),
      ("1441", "must be from 1 to 1,440 minutes"),
    )
    expect run_command("", input: sky("10", [], block: minutes))
      == failure(1, "\"block_minutes\": {reason}")
  })
}
