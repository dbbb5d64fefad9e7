# Reviews

## 2027-01-07, of ccd110a

### What I tried
All of it was through a separate project that imports the package.
- 12,000 random runs of appending, taking back, nested views, lookups and grids, against a plain
  model with exact fractions. They had ties, refusals, and values and limits at both ends of Int.
  After each run, the stretches and breaks were compared with those of a fresh axis. All agreed.
- 280,000 recordings built from known dropouts or changes of speed, with the recommended limit.
  There was no false gap, and no dropout with a normal interval on each side was missed.
- Five million values each of steady, jittered, drifting and irregular data, with four limits from 0
  to 2^63 - 1. Building an axis took about a second at worst, and lookups stayed under 2 µs.
- README.md's three examples, which print what they say, and the gaps listed below.

### Bugs
1. **With a generous limit, a stretch's step can be far from the true rate, and stay there.**
   - Input: with limit 1,000,000, append -200, 1200, and then 2000, 3000 and so on up to 999,000.
     That's a period of 1000, with two stamps off by 200.
   - Right answer: a step of about 1000, which needs corrections of only about 400. NOTES.md says
     that a step "may differ slightly from the true rate", and README.md said that it "stays near
     the true rate". Its only warning about a large limit was about memory and hidden breaks.
   - What it did: the step is 1400 after all 1,000 values, with a largest correction of 399,400.
     With limit 400, it's 80027/80.
   - The harm: `Period.from_step` then gives a wrong count with no warning. Leave out 50,000,
     150,000 and so on up to 950,000. The step is still 1400, and its grid has 0 lost and nothing
     crowded, where 10 were lost. A small case is -200, 1200, 2000, 3000, 4000, 6000, 7000, 8000
     with limit 2000: the step is 1400, and a period of 1400 finds 0 lost instead of 1.

### For the owner to decide
These follow README.md or NOTES.md, so I don't count them as bugs, but each could hurt a user.
1. **Rescuing a long recording again and again takes minutes.** With limit 0, append 0, 1000, 2000
   and so on. After every 10,000th value, append 2^63 - 1 and take it back. A million values took
   1.2 s, two million 4.7 s and ten million **125 s**, while five million with no take-backs take
   about 0.1 s. A steady recording is one stretch, so each call does go over the whole axis. The
   ticket's words allow that, but this is the use that it was written for. README.md's advice to take
   back several values at once doesn't help here.
2. **A slower stretch can hide dropouts that aren't right beside it.** With limit 0, append 0, 1000,
   2000, 3000, 3010, 3050, 3060, 3110, 3120, 3180, and then every 10 up to 3390. All four breaks
   are new rates, though the last three follow dropouts of 3, 4 and 5 samples. The rule in NOTES.md
   gives this, but README.md excepted only dropouts "right beside" a slower stretch.

I also reproduced three that the owner has already kept as rules or warnings. With limit 0:
- 0, 10, 20, 50, 90, 120, 170, 200, 100000 has no gap.
- 0, 1, 2, 3, 4, 6, 7, 8, 9 has no break.
- 0, 10, 20, 32, 40, 50, 60 has a gap, though nothing was lost.
