# Reviews

## 2027-01-07, of ccd110a

### What I tried
All of it was through a separate project that imports the package.
- 12,000 random runs of appending, taking back, nested views, lookups and grids, against a plain
  model with exact fractions. They had ties, refusals, and values and limits at both ends of Int.
  After each run, the stretches and breaks were compared with those of a fresh axis. All agreed.
- 280,000 recordings built from known dropouts or changes of speed, with the recommended limit.
  There was no false gap, and no dropout with a normal interval on each side was missed.
- Five million values each of steady, jittered, drifting and irregular data, with four limits from 0
  to 2^63 - 1. Building an axis took about a second at worst, and lookups stayed under 2 µs.
- README.md's three examples, which print what they say, and the gaps listed below.

### Bugs
1. **With a generous limit, a stretch's step can be far from the true rate, and stay there.**
   - Input: with limit 1,000,000, append -200, 1200, and then 2000, 3000 and so on up to 999,000.
     That's a period of 1000, with two stamps off by 200.
   - Right answer: a step of about 1000, which needs corrections of only about 400. NOTES.md says
     that a step "may differ slightly from the true rate", and README.md said that it "stays near
     the true rate". Its only warning about a large limit was about memory and hidden breaks.
   - What it did: the step is 1400 after all 1,000 values, with a largest correction of 399,400.
     With limit 400, it's 80027/80.
   - The harm: `Period.from_step` then gives a wrong count with no warning. Leave out 50,000,
     150,000 and so on up to 950,000. The step is still 1400, and its grid has 0 lost and nothing
     crowded, where 10 were lost. A small case is -200, 1200, 2000, 3000, 4000, 6000, 7000, 8000
     with limit 2000: the step is 1400, and a period of 1400 finds 0 lost instead of 1.

### For the owner to decide
These follow README.md or NOTES.md, so I don't count them as bugs, but each could hurt a user.
1. **Rescuing a long recording again and again takes minutes.** With limit 0, append 0, 1000, 2000
   and so on. After every 10,000th value, append 2^63 - 1 and take it back. A million values took
   1.2 s, two million 4.7 s and ten million **125 s**, while five million with no take-backs take
   about 0.1 s. A steady recording is one stretch, so each call does go over the whole axis. The
   ticket's words allow that, but this is the use that it was written for. README.md's advice to take
   back several values at once doesn't help here.
2. **A slower stretch can hide dropouts that aren't right beside it.** With limit 0, append 0, 1000,
   2000, 3000, 3010, 3050, 3060, 3110, 3120, 3180, and then every 10 up to 3390. All four breaks
   are new rates, though the last three follow dropouts of 3, 4 and 5 samples. The rule in NOTES.md
   gives this, but README.md excepted only dropouts "right beside" a slower stretch.

I also reproduced three that the owner has already kept as rules or warnings. With limit 0:
- 0, 10, 20, 50, 90, 120, 170, 200, 100000 has no gap.
- 0, 1, 2, 3, 4, 6, 7, 8, 9 has no break.
- 0, 10, 20, 32, 40, 50, 60 has a gap, though nothing was lost.

## 2027-01-07, of dcf2e5f

### What I tried
I looked where the review above didn't, again through a separate project that imports the package.
Its bug is still open, since the code hasn't changed.
- 2,880 recordings whose speed changes gradually, with the recommended limit. See the bug below.
- 60,000 recordings with one dropout, a fractional period, cut-off stamps and a step from README.md's
  minimum up. Each had just the right gap, and its grid had the right count.
- Four million values each of ten shapes, such as drift, wobble, bursts and a slight change of speed,
  with five limits. Building took under 2 s, and breaks, a view's grid or a take-back under 0.5 s.
- The benchmark before and after the last ticket. Appends and lookups differed only by noise. Peak
  memory was the same, but for 2 MB during a take-back, which README.md mentions.
- 1,500 random recordings in a debug run, a build, a release, JavaScript and Wasm. All five agreed.
- Copying an axis, making one as a constant, sharing one between tasks, each refusal's text, and the
  largest period. All were right. Using a view after a take-back doesn't compile, as it shouldn't.

### Bugs
1. **A gradual change of speed is reported as missing time, from end to end.**
   - Input: with limit 2, append 0, 1060, 2110, 3150, 4180, 5200, 6210, 7210, 8210, 9210. That's an
     instrument coming up to speed. Its intervals fall by 10 at a time, from 1060 to 1000.
   - Right answer: three new rates. No interval is longer than the one before it, and a grid with
     period 1000 has 0 lost. NOTES.md's rule 7 says that a gap "really has a pause in it", and
     README.md says that changes of speed come out as new rates. Its one exception for those is a
     short slowdown, and this only speeds up.
   - What it did: three gaps, from 0 to 2110, 2110 to 4180 and 4180 to 6210, and no new rate.
   - A longer ramp is no better. With limit 20, start at 0, let the intervals fall by 1000 at a time
     from 1,100,000 to 1,000,000, and go on at that rate. There are 50 gaps, which cover all of 0 to
     105,050,000. Jitter of ±10 also gave 50 gaps. Slowing and recovering does it too: with limit
     2, the values 0, 1000, 2000, 3000, 4020, 5060, 6120, 7200, 8260, 9300, 10320, 11320, 12320, 13320
     have four gaps, which cover 3000 to 10320.
   - While an instrument slows down, all its breaks change kind with each append. With limit 2, the
     values 0, 1000, 2000, 3000, 4020, 5060, 6120, 7200, 8300 have three gaps. Append 9420, and
     they're three new rates. Append 10560, and there are four gaps. On a ramp of 2,000 values, all
     1,000 breaks changed, though NOTES.md says that only "the latest breaks" may.
   - These answers do follow NOTES.md's line on the rate on each side of a break. So that line and
     rule 7 disagree here, and I've taken rule 7 to win, since it must always hold.

### For the owner to decide
1. **A steady clock whose period is between 1 and 4/3 seems to lose samples.** An 800 Hz instrument
   that's stamped in milliseconds gives k × 5/4, with the fraction cut off. For k from 0 to 800, with
   limit 1, the axis has one stretch with step 5/4. But a grid with that true period has **200 lost**
   of 1,001 slots, and nothing crowded to warn of it. At 900 Hz it has 100 lost, and at 750 Hz none.
   This follows the grid's rule, and the stamps do stray by over a quarter of the period. But a user
   with a perfect clock may not see that the limit applies, since README.md says that cutting off
   counts as straying only under "Choosing the limit".
