# Reviews

## 2027-01-07, after observing blocks (8dbb74f)

**No bug found.**

### What was tried

- 6,000 merges against a model of the reviewer's own, in exact fractions. They mixed blocks,
  ceilings, ties, regions that run through 0, and targets on edges, at the poles or outside every
  region. Half took the other half's carry forwards. Every field of the JSON matched, and on 1,000
  of them every cell of the tables matched the JSON.
- About 100 odd inputs: numbers at and past each limit, huge exponents, NaN, nulls, repeated and
  misspelled fields, control characters in names, other encodings, and a semester given twice. Also
  a file cut at every byte, a link, a slow pipe, a full disk, and the output piped back in. None
  gave a panic or a wrong answer. A block or a share in quotes, as in `"30"`, is read as a number.
- The library from another project, through `stet add`, with the demo and with figures out of range.
- Size: 200,000 proposals, one proposal of 500,000 targets, and 20,000 partners each take a second.

### For the owner to decide

Each of these was run, and follows the rules as they're written, but could hurt a user. The block is
30 minutes.

1. **One missing minute can cost a proposal everything.** It asks for 12 hours with a minimum of
   11.75, and the sky has 11h59m. It's rejected, and all 11h59m stay unbooked. The report shows
   Minimum 11h45m and Found 11h59m, and never mentions the block. Should it get its minimum instead,
   or the report give the reason? This is the open question in NOTES.md.
2. **The library doesn't refuse a wrong block as the command does.** The ticket asks for a refusal
   with its place. A caller that sets `block_minutes` to 0 or 1441 at run time gets a panic that
   names its line, and no `Problem` to catch. The same goes for a carry beyond 60,000,000. Worse,
   `block_minutes: BlockMinutes.of(n)` compiles, and with an n of 1800 it turns trimming off with no
   warning. `overshoot_percent: Overshoot.of(n)` drops the ceilings in the same way, for -5 or 1001.
   Should `merge` refuse these figures itself?
3. **A fine grid of regions is slow, and more so with many targets.** The 64,800 regions of a
   one-degree grid take 12 seconds alone, a minute with 100,000 targets, and two minutes with
   300,000. A five-degree grid with 100,000 targets takes a second. Does any real semester need so
   fine a grid?
4. **Trimming can still leave a target a scrap.** Targets of 89 and 60 minutes, with a minimum of an
   hour and 102 minutes of sky, get 89 and 1. The ticket does ask for the total to be trimmed.
5. **A target outside every region gets the others trimmed, even under an empty sky.** With 100
   hours free and a minimum of 0, a proposal with 25 minutes inside a region and 1 outside is
   rejected.

The other gaps that NOTES.md and README.md warn of still behave as they say:

- With no ceiling, a 1% partner can take 99 of 100 hours.
- 600 targets of 30 seconds ask for 10 hours, so half of them meet a minimum of 5 hours.
- An undemanding proposal can take the last bright/steady hour from one that needs steady air, while
  dark/poor stays unbooked.
- Two targets of 0.5000002 hours, with their sum as the minimum, get the semester refused.
