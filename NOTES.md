# Notes

## Rules that must always hold

1. No sky region is booked beyond its whole minutes, in any conditions.
2. A proposal gets at least its useful minimum or nothing, and never more than it asked for.
3. Each partner's proposals are considered once each, in that partner's own order.
4. The next turn goes to the partner with the least of (minutes accepted − carried) ÷ share,
   compared exactly.
5. A target only gets time in its own region and in conditions that its proposal accepts, and it
   uses up the poorest of those first.
6. A proposal gets its whole request, whatever the block, unless the sky that it could use or its
   partner's room ran out. Only then may it be trimmed to blocks. It's told each cause, whether sky,
   ceiling or block, and for the sky, which conditions those were.
7. No ceiling is below its partner's entitlement, and no partner gets a minute more than its
   ceiling.
8. The balances add up. Each partner is charged what its proposals got, and never for a minute that
   was trimmed. The entitlements come to the whole semester, each to within a minute of its exact
   share. A balance is entitled + carried − accepted.
9. The carry forwards add up to exactly 0: every minute that one partner is owed, others owe.
10. Hours within a millisecond of a whole minute count as that minute, wherever they're given.
    Beyond that, rounding never adds to available time, or takes from a target or a minimum.
11. A block, an overshoot or a carry that's out of range is refused, and never ignored, by the
    library as well as the command. That includes a semester's overshoot that no partner would use.

## Other rules

These are the ones that neither SPEC.md nor README.md gives.

### Booking

- Conditions are used in this order: bright/poor, bright/average, gray/poor, bright/steady,
  gray/average, dark/poor, gray/steady, dark/average, dark/steady. So a proposal that needs steady
  air can be rejected while dark/poor, which an earlier one could have used, stays unbooked.
- A decision is final. A later proposal never displaces or moves an earlier one.
- A rejection books nothing, so the same partner goes again, even at its ceiling, and a smaller
  proposal may then fit. Time that ceilings leave over stays unbooked.
- A minimum is for the whole proposal, so in a partial grant a target may get just a few minutes, or
  none. A minimum of 0 means that any time is useful.
- A target outside every region gets no time, and the merge goes on.
- A region has its `from` edges but not its `to` edges, apart from the north pole. A target's right
  ascension of 360 is 0.
- A proposal's shortages list regions in the order that its targets first asked them for time. Its
  shortages of sky don't depend on its room, and the ceiling is listed even if the sky had less.
- A carry forward beyond the range of a carry is reported exactly, and the next semester refuses it.

### Reading and refusing a semester

- Names only clash if they're exactly the same, so "A-1" and "A-1 " don't. A target that's listed
  twice is booked twice.
- A proposal's request and its minimum are compared after each figure is rounded by itself. So two
  targets of 0.5000002 hours ask for 60 minutes, and a minimum of 1.0000004, which is 61, gets
  the semester refused.
- Digits of hours that a float can't hold don't count, even for their range: -1e-400 is 0, and
  1000000.00000000001 is a million.
- In the JSON, 45.0 and 4.5e1 are whole numbers too. A block, an overshoot, a carry or a share may
  be in quotes if it has no exponent.
- An overshoot of null is one that's left out, so a partner can't use it to escape the semester's.
- An unknown field in the JSON is refused, so that a misspelling can't change who gets time. So is a
  region's time that's given twice for the same conditions.
- A list of regions or targets has at most ten billion, so that totals can't overflow.
- Of several faults, the library first reports a block, an overshoot or a carry that's out of range.
  The command only reports a wrong share if every other field of the JSON can be read.
