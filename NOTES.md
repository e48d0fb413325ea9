# Notes

## Open questions about the spec

- **Is a share also a ceiling?** The spec has shares decide whose turn it is, and gives exhausted
  conditions as the reason for every rejection. So a share isn't a ceiling here, and time that one
  partner doesn't ask for goes to the others. The price is that one very large proposal can take a
  small partner far past its share in a single turn. That shows as a negative balance, and the
  partner then waits until everyone else is as full, or has run out of proposals.
- **Which is poorer, bright moonlight or unsteady air?** The spec doesn't rank one against the other.
  Here a step of either counts the same, and a tie spares the darker sky.
- **Is the useful minimum for a proposal, or for each target?** Here it's for the whole proposal, so
  in a partial grant one target may get just a few minutes, or none.

## Rules that must always hold

1. No sky region is booked beyond its whole minutes, in any conditions.
2. A proposal gets at least its useful minimum or nothing, and never more than it asked for.
3. Each partner's proposals are considered once each, in that partner's own order.
4. The next turn goes to the partner with the least of its share filled.
5. A target only gets time in its own region and in conditions that its proposal accepts, and it
   uses up the poorest of those first.
6. A proposal is only cut or rejected when the time that it could use has run out, and it's told
   which conditions those were.
7. The balances add up: each partner is charged what its proposals got, and the shares come to the
   whole semester.
