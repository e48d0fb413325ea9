# Notes

## Open questions about the spec

- **Is a share also a ceiling?** The spec has shares decide whose turn it is, and gives exhausted
  conditions as the reason for every rejection. So a share isn't a ceiling here, and time that one
  partner doesn't ask for goes to the others. The price is that one very large proposal can take a
  small partner far past its share in a single turn. That shows as a negative balance, and the
  partner then waits until everyone else is as full, or has run out of proposals. Every partner
  starts empty, so one with 1% can take 99 of 100 hours with its first proposal. The alternative is
  to stop each partner at its share, and hand out what's left in a second round.
- **Which is poorer, bright moonlight or unsteady air?** The spec doesn't rank one against the other.
  Here a step of either counts the same, and a tie spares the darker sky. So a proposal that takes
  anything uses bright/steady before dark/poor, and a later one that needs steady air can be
  rejected while dark/poor stays unbooked. The alternative is an order that the semester gives.
- **Is the useful minimum for a proposal, or for each target?** Here it's for the whole proposal, so
  in a partial grant one target may get just a few minutes, or none. With 4h03m free, two targets of
  4 hours get 4h00m and 0h03m. The alternative is to give each target all of its time or none.
- **Should each target round up, or just a proposal's total?** Here each one does, and the padding
  is charged and counts toward the minimum. So 600 targets of 30 seconds ask for 10 hours and not 5,
  and targets of 0.505 and 0.495 hours don't fit in a free hour. Rounding the total would need
  bookings in parts of a minute.

## Rules that must always hold

1. No sky region is booked beyond its whole minutes, in any conditions.
2. A proposal gets at least its useful minimum or nothing, and never more than it asked for.
3. Each partner's proposals are considered once each, in that partner's own order.
4. The next turn goes to the partner with the least of its share filled.
5. A target only gets time in its own region and in conditions that its proposal accepts, and it
   uses up the poorest of those first.
6. A proposal is only cut or rejected when the time that it could use has run out, and it's told
   which conditions those were.
7. The balances add up: each partner is charged what its proposals got, and the shares come to the
   whole semester, each to within a minute of its exact part.
8. Hours within a millisecond of a whole minute give the same answer as that minute, wherever
   they're given. A region's whole minutes and a proposal's useful minimum are counted that way.
9. Rounding never adds more than a millisecond to a figure of available time, or takes more than a
   millisecond from a target or a minimum.

## Other rules

- Conditions are used in this order: bright/poor, bright/average, gray/poor, bright/steady,
  gray/average, dark/poor, gray/steady, dark/average, dark/steady.
- A tie between partners goes to the larger share, and then to the one that's listed first.
- A rejection books nothing, so the same partner goes again with its next proposal.
- A decision is final. A later proposal never displaces or moves an earlier one.
- All of a proposal's targets need the same conditions. When time is short, the earlier ones get it.
- A minimum of 0 means that any time is useful. A proposal that finds no time at all is rejected.
- A target within a millisecond of 0 hours asks for no time, and gets none.
- A target outside every region gets no time, and is reported as a shortage. The merge goes on.
- A region has its `from` edges but not its `to` edges, apart from the north pole. A target's right
  ascension of 360 is 0.
- A shortage lists every condition that would have done, with what was left of it when that
  proposal's turn began. That may be more than 0, if it wasn't enough.
- A proposal's shortages begin with its targets that are outside every region. Then come the regions
  that were short, in the order that its targets first asked them for time.
- A partner is entitled to its share of all the available minutes, whatever their conditions. Odd
  minutes go to the largest remainders, and between equal ones to the partner that's listed first,
  even if its share is smaller. Turns go by the exact shares.
- A semester is refused if regions overlap or cover no sky, if two regions, partners or proposals
  have exactly the same name, or if a proposal asks for no time or for less than its minimum.
  Those two are compared in whole minutes, after each figure is rounded by itself. So two targets of
  0.5000002 hours ask for 60 minutes, and a minimum of 1.0000004, which is 61, is above them.
- A share is above 0, with at most six decimal places. One figure of hours is at most a million, and
  a list of regions or targets has at most ten billion, so that totals can't overflow.
- An unknown field in the JSON is refused, so that a misspelling can't change who gets time.
- A region's time in one set of conditions is given once. A repeat in the JSON is refused, and one
  in `Budget.of` is a caller's mistake, which panics.
