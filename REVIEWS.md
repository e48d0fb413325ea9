# Reviews

## 2027-01-07, after observing blocks (8dbb74f)

**No bug found.**

### What was tried

- 6,000 merges against a model of the reviewer's own, in exact fractions. They mixed blocks,
  ceilings, ties, regions that run through 0, and targets on edges, at the poles or outside every
  region. Half took the other half's carry forwards. Every field of the JSON matched, and on 1,000
  of them every cell of the tables matched the JSON.
- About 100 odd inputs: numbers at and past each limit, huge exponents, NaN, nulls, repeated and
  misspelled fields, control characters in names, other encodings, and a semester given twice. Also
  a file cut at every byte, a link, a slow pipe, a full disk, and the output piped back in. None
  gave a panic or a wrong answer. A block or a share in quotes, as in `"30"`, is read as a number.
- The library from another project, through `stet add`, with the demo and with figures out of range.
- Size: 200,000 proposals, one proposal of 500,000 targets, and 20,000 partners each take a second.

### For the owner to decide

Each of these was run, and follows the rules as they're written, but could hurt a user. The block is
30 minutes.

1. **One missing minute can cost a proposal everything.** It asks for 12 hours with a minimum of
   11.75, and the sky has 11h59m. It's rejected, and all 11h59m stay unbooked. The report shows
   Minimum 11h45m and Found 11h59m, and never mentions the block. Should it get its minimum instead,
   or the report give the reason? This is the open question in NOTES.md.
2. **The library doesn't refuse a wrong block as the command does.** The ticket asks for a refusal
   with its place. A caller that sets `block_minutes` to 0 or 1441 at run time gets a panic that
   names its line, and no `Problem` to catch. The same goes for a carry beyond 60,000,000. Worse,
   `block_minutes: BlockMinutes.of(n)` compiles, and with an n of 1800 it turns trimming off with no
   warning. `overshoot_percent: Overshoot.of(n)` drops the ceilings in the same way, for -5 or 1001.
   Should `merge` refuse these figures itself?
3. **A fine grid of regions is slow, and more so with many targets.** The 64,800 regions of a
   one-degree grid take 12 seconds alone, a minute with 100,000 targets, and two minutes with
   300,000. A five-degree grid with 100,000 targets takes a second. Does any real semester need so
   fine a grid?
4. **Trimming can still leave a target a scrap.** Targets of 89 and 60 minutes, with a minimum of an
   hour and 102 minutes of sky, get 89 and 1. The ticket does ask for the total to be trimmed.
5. **A target outside every region gets the others trimmed, even under an empty sky.** With 100
   hours free and a minimum of 0, a proposal with 25 minutes inside a region and 1 outside is
   rejected.

The other gaps that NOTES.md and README.md warn of still behave as they say:

- With no ceiling, a 1% partner can take 99 of 100 hours.
- 600 targets of 30 seconds ask for 10 hours, so half of them meet a minimum of 5 hours.
- An undemanding proposal can take the last bright/steady hour from one that needs steady air, while
  dark/poor stays unbooked.
- Two targets of 0.5000002 hours, with their sum as the minimum, get the semester refused.

## 2027-01-07, a second look at the same code (3d2f90c)

**No bug found.** The first case below can leave the telescope idle for good, so it needs an answer
before ceilings and carries are used together.

### What was tried

- Chains of up to 40 semesters, each taking the last one's carry forwards.
- 3,000 merges at the far end of the ranges, against a new exact model: shares of up to nine
  trillion that differ by a millionth, a million hours, blocks of 1,440, and overshoots of 1,000.
  Every field of the JSON matched.
- Every field left out, or given 29 other values of all types. Also about 3,000 semesters with
  their numbers respelled, by exponents and up to 400 trailing zeros, which changed no answer.
- Those merges, fields and spellings again with the program from `stet release`.
- Every Unicode character in a name, raw and escaped, which came back unchanged in the JSON and
  split no row of a table. Also odd file names and options, non-blocking pipes, and edges at 0, -0
  and 360.
- Size: 2,000 partners with 100 proposals each take 1.5 seconds. On a five-degree grid, 40,000
  proposals of 10 targets, with blocks and ceilings, take 4 seconds and under 500 MB.

The library was only tried through the command.

### For the owner to decide

Each of these was run, and follows the rules as they're written. Unless it says otherwise, A and B
have equal shares, and all the time is dark/steady.

1. **With ceilings and carries, a partner that asks for little can shut the telescope down.** Each
   semester has 100 hours and an overshoot of 10. A asks for 100 hours with a minimum of 1, and B
   has no proposals. Carry the carry forwards, as README.md says to. A gets 55h, 24h45m, 11h08m,
   5h01m, 2h16m and 1h01m. From the seventh semester it gets nothing, all 100 hours stay unbooked,
   and the carries stop changing. A owes B for time that B never wanted, the debt lowers A's
   ceiling, and it's only repaid when B books time.
   - A larger overshoot doesn't help. With 100, A gets everything once, and then nothing.
   - If B asks for 10 hours each semester, A sinks to 10 hours too, and 80 stay unbooked.
   - With no ceilings, the sky is used. But if B sits out four semesters and then both ask for
     everything, A gets nothing for the next four.

   Should a partner earn credit for time that it didn't ask for? Or should debts lapse, or time that
   ceilings leave over be offered again?
2. **A partner with a carry can't leave.** If B is owed 60 minutes and is left out, the semester is
   refused, since the carries add up to -60. A share of 0 is refused too. Someone has to move the
   carry by hand, and README.md doesn't say so. What should become of it?
3. **The same request can be booked twice with no warning.** A proposal that lists M31 twice, at one
   position and for 3 hours each, is booked and charged for 6. If A lists "A-1" and B lists "A-1 ",
   with a trailing space, both are booked, and the tables show the same name for each. Yet two
   partners that each call their own first proposal "1" get the semester refused, by a message that
   names neither partner. Should repeated targets, or names that look alike, be refused?
4. **A share from a script gets the semester refused, though hours from one don't.** 100 ÷ 3 is
   written as 33.333333333333336, and 0.07 × 100 as 7.000000000000001. Each is refused, with its
   place, for having over six decimal places. Only NOTES.md gives that limit. Should shares be
   rounded?
