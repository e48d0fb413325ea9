# Notes

## Rules that must always hold

1. No sky region is booked beyond its whole minutes, in any conditions.
2. A proposal gets at least its useful minimum or nothing, and never more than it asked for.
3. Each partner's proposals are considered once each, in that partner's own order.
4. The next turn goes to the partner with the least of (minutes accepted − carried) ÷ share,
   compared exactly.
5. A target only gets time in its own region and in conditions that its proposal accepts, and it
   uses up the poorest of those first.
6. A proposal is only cut or rejected because the sky that it could use, or its partner's room, ran
   out, and trimming to blocks may then cut it further. It's told each cause, whether sky, ceiling
   or block, and for the sky, which conditions those were.
7. The balances add up: each partner is charged what its proposals got, and the shares come to the
   whole semester, each to within a minute of its exact part. A balance is entitled + carried −
   accepted.
8. Hours within a millisecond of a whole minute give the same answer as that minute, wherever
   they're given. A region's whole minutes and a proposal's useful minimum are counted that way.
9. Rounding never adds more than a millisecond to a figure of available time, or takes more than a
   millisecond from a target or a minimum.
10. No ceiling is below its partner's entitlement, and no partner gets a minute more than its
    ceiling.
11. The carry forwards add up to exactly 0: every minute that one partner is owed, others owe.
12. A proposal that finds its whole request gets exactly that, whatever the block.
13. No partner is charged for a minute that was trimmed.
14. A block, an overshoot or a carry that's out of range is refused, and never ignored, by the
    library as well as the command.

## Other rules

- A share decides whose turn it is, and isn't by itself a ceiling. With no overshoot given, one
  large proposal can take a partner far past its share, which shows as a negative balance. That
  partner then waits until everyone else is as full, or has run out of proposals.
- A carry forward is carried + the partner's share of all the booked minutes − accepted. Those are
  divided as entitlements are, odd minutes included, so unbooked time earns nobody credit.
- A carry forward beyond 60,000,000 minutes, either way, is reported exactly, and the next semester
  refuses it.
- A ceiling is (entitled + carried) × (100 + percent) ÷ 100, rounded down, or the entitlement if
  that's more. The percent is the partner's own overshoot, or else the semester's. With neither,
  there's no ceiling.
- A proposal finds the lesser of its partner's room and what the sky has for it. If that's less
  than its whole request, its total, and not each target's, is rounded down to whole blocks. Its
  targets are served in their listed order, across regions, until that total is used up.
- A proposal is rejected if trimming leaves it nothing, or less than its minimum. So a rejected
  proposal may have found its minimum, or more. All that it found stays free.
- Trimmed minutes stay free for later proposals, and don't count against the partner's room or its
  turn. If nobody takes them, they stay unbooked.
- What a proposal found, and its shortages of sky and room, are worked out before the trimming.
- A partner at its ceiling still has every proposal considered, and a smaller one may fit after a
  larger one is rejected. Time that ceilings leave over stays unbooked.
- Conditions are used in this order: bright/poor, bright/average, gray/poor, bright/steady,
  gray/average, dark/poor, gray/steady, dark/average, dark/steady. So a proposal that needs steady
  air can be rejected while dark/poor, which an earlier one could have used, stays unbooked.
- A minimum is for the whole proposal, and not for each target. In a partial grant, a target may get
  just a few minutes, or none.
- Each target rounds up by itself. The padding is charged, and counts toward the minimum.
- A tie between partners goes to the larger share, and then to the one that's listed first.
- A rejection books nothing, so the same partner goes again with its next proposal.
- A decision is final. A later proposal never displaces or moves an earlier one.
- All of a proposal's targets need the same conditions. When time is short, the earlier ones get it.
- A minimum of 0 means that any time is useful. A proposal that finds no time at all is rejected.
- A target within a millisecond of 0 hours asks for no time, and gets none.
- A target outside every region gets no time, and is reported as a shortage. The merge goes on.
- A region has its `from` edges but not its `to` edges, apart from the north pole. A target's right
  ascension of 360 is 0.
- A shortage lists every condition that would have done, with what was left of it when that
  proposal's turn began. That may be more than 0, if it wasn't enough.
- A proposal's shortages begin with its targets that are outside every region. Then come the regions
  that were short, in the order that its targets first asked them for time. Neither depends on the
  room. Next comes the ceiling, exactly when the room at its turn was less than its whole request,
  even if the sky had less still. Last comes the block, exactly when it found at least its minimum
  and got less than it found.
- A partner is entitled to its share of all the available minutes, whatever their conditions. Odd
  minutes go to the largest remainders, and between equal ones to the partner that's listed first,
  even if its share is smaller. Turns go by the exact shares.
- A semester is refused if regions overlap or cover no sky, if two regions, partners or proposals
  have exactly the same name, or if a proposal asks for no time or for less than its minimum.
  Those two are compared in whole minutes, after each figure is rounded by itself. So two targets of
  0.5000002 hours ask for 60 minutes, and a minimum of 1.0000004, which is 61, is above them.
- A semester is refused unless its carried minutes add up to 0, and the message gives their sum.
- The library reports a figure that's out of range before any other problem. It refuses the
  semester's overshoot even if every partner has its own.
- Carried minutes are a whole number from -60,000,000 to 60,000,000, and an overshoot is one from 0
  to 1,000. In the JSON, 45.0 and 4.5e1 are whole too. An overshoot of null is one that's left out,
  so a partner can't use it to escape the semester's.
- A block is a whole number of minutes from 1 to 1,440, and in the JSON, 30.0 and 3e1 are whole too.
  If it's left out or null, nothing is trimmed.
- The command rounds a long share before anything uses it, so turns and ties go by the rounded
  share. One that would round to more than the largest is refused. The library only takes shares of
  six places.
- A share may be in quotes if it has no exponent. If the JSON has a wrong share and another wrong
  field, the other is the one that's reported.
- One figure of hours is at most a million, and a list of regions or targets has at most ten
  billion, so that totals can't overflow.
- The range of hours is checked on the float that's read. So digits that a float can't hold don't
  count: -1e-400 is 0, and 1000000.00000000001 is a million.
- An unknown field in the JSON is refused, so that a misspelling can't change who gets time.
- A region's time in one set of conditions is given once. A repeat in the JSON is refused, and one
  in `Budget.of` is a caller's mistake, which panics.
