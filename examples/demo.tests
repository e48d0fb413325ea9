test "the demo gives Canada its two hours, and tells Chile what was left" {
  expect main() == 0
  expect Console.print.calls.map(call => call.args.t) == [
    "CA-1 gets 120 minutes",
    "CL-1 gets 0 minutes",
    "  dark_average had 0 left",
    "  dark_steady had 60 left",
    "Canada has a balance of -12 minutes",
    "Chile has a balance of 72 minutes",
  ]
}
