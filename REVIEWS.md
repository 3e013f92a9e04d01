# Reviews

## 2027-01-06, at 240e9cb
I called optimized builds from a throwaway program. These were all right:
- `align` against a model of my own, on 3,000 pairs full of ties and extremes, at both vector widths.
- Drives, paths, habits and mean efforts against a model, on 12,000 odd recordings, at both widths.
- Curves of 16,384 samples, flat, random or late, which took under 0.2 s and about 135 MB.
- `stet add`, and README.md's three examples.

I also gave eight shapes a known change of speed, effort, timing or force, and found two bugs.

### Bugs
In both, the options are `Options { technique: Technique {} }`. The best has 100 samples, and sample
i is min(400i, 4000, 400(99 − i)). The *weak catch* is the best with 1,200 taken off samples 0 to 9,
but not below 0. As it is, that rightly gives force low in the catch, from 0 to 10, by 30.

1. **A weak or late catch in a steady stroke is reported as force high.**
   - Input: the weak catch, with each sample halved.
   - Right answer: an effort of 50, and no force high. Scaled to an effort of 100, the stroke is
     below the best in the catch, and above it nowhere.
   - It gave: an effort of 50, and one departure, **force high in the catch**, from 0 to 5, by 7.5.
     Ten such strokes make that the session's only habit, so the rower is told the opposite fault.
   - Likewise, take 8 zeros and then the best's samples 0 to 49 and 58 to 99, all halved. It's late,
     but also force high in the catch by 12.31, though in no pair of its path is twice its force above
     the best's. That's 8.21 at an effort of 60, and 18.46 at 40. The demo's arch does it too at 40.
   - These numbers follow the technique ticket's formula for a stroke's level, as NOTES.md reads it,
     so the owner may have to agree to a change.
2. **A short, deep fault on a steep slope vanishes if the stroke is also a little softer.**
   - Input: the weak catch, with each sample times 0.75.
   - Right answer: force low in the catch, from 0 to 10, by 30. README.md said that a short stretch
     shows by the same amount at any effort, and its limits only let a long one show as timing.
   - It gave: an effort of 75, and **no departure at all**. So do 60%, 90% and 96%, while 97% gives
     the right answer. The same dip in the last 10 samples vanishes too, at 75% and 95%.

### For the owner to decide
Here T is the tickets' best, min(100i, 4000, 100(99 − i)).
- **A knock during a rest can count as a stroke.** Against T, by technique, 50 zeros, one sample of
  3,000 and 49 zeros is light. With `idle_percent: 2` it's a drive of 3 samples, steady, and force
  high by 17.5. Two of those among six clean strokes make two habits. That follows the tickets.
- **NOTES.md's second question reaches further than README.md's figures.** With `idle_percent: 10`,
  8,000 × min(1, 10t, 8(1 − t)), for t from 0 to 1, at 100 samples against a best of 120 is force low
  in the catch by 8.26. A false departure also showed at 20% with 150 samples, and at 2% with 25.
  That question's harder peak is right up to 16%, and has three false departures from 17%.
- **An option that's out of range stops the caller's program,** as an `idle_percent` of 21 did when
  it was read at run time. It isn't refused with a reason, as a curve is.
- **By technique, rounding decides a difference of exactly the tolerance.** T with 200 off samples 40
  to 49 has no departure at an effort of 100 or 75, but has one at 80.

## 2027-01-06, at 24612b0
The bugs above are in short changes at the catch. I tried long changes anywhere, together
with a second small one, noise or another effort, on eight shapes, and found two more bugs. These
were right, in optimized builds called from a throwaway program:
- The best's own shape at other efforts, speeds and units, with `warp_penalty` from 0 to 100.
- One late, dipped stroke at 30 to 16,384 samples and peaks of 80 to 32,767, whose amounts agreed.
- 20,000 pairs of tiny, flat or extreme curves, with options at their limits. Nothing panicked, every
  number was finite, and both vector widths agreed.

### Bugs
In both, the best is T: 100 samples, where sample i is min(100i, 4000, 100(99 − i)). The *harder
legs* are T with 800 added to samples 15 to 49. As it is, with `technique` on or off, that rightly
gives one departure: force high in the leg drive, from 15 to 50, by 20.

3. **A harder leg drive is again reported as force in phases where every sample is the best's,** if
   the stroke also has a dip that's too small to report. The options are the defaults.
   - Input: the harder legs, with 100 taken off samples 90 to 94. That's half the tolerance.
   - Right answer: no departure of force but the leg drive's. NOTES.md's rule 4 forbids bad force
     where the strokes agree, and README.md's limit only lets such a stroke "show as timing".
   - It gave: six departures. Two are early, and three are false force: **high in the body swing from
     50 to 55 by 16**, and from 60 to 75 by 9.58, and **high in the finish** from 75 to 80 by 6.67.
     No sample after 49 is above the best's. Ten such strokes make five habits.
   - Taking 401 off sample 92 alone does the same, while 400 is right. With no dip, normal noise of
     1.5% of the peak on both curves gave force high in the body swing in 205 of 1,000 pairs. That
     was 8 at 1%, and 885 at 2%.
   - A sine and the demo's arch show false force too, and so, by less, does a smooth bump of 25%.
4. **By technique, a harder leg drive in a steady stroke is missed, and the stroke is called hard,
   with a weak body swing.** The options are `Options { technique: Technique {} }`.
   - Input: the harder legs, with each sample times 0.75.
   - Right answer: an effort of 75, steady, and force high in the leg drive, with no other bad force.
     The other 65 samples are exactly 75% of the best's. The change covers 7 of the 16 zones that
     count, which is under README.md's half, and its other limit only lets it "also show as timing".
   - It gave: an effort of **88.76, hard, no force high at all, and force low in the body swing** from
     55 to 65 by 15.5, with three early departures. Ten such strokes make those four the habits.
   - Times 0.35, it should be light, but has an effort of 41.06 and the same four faults, so paddling
     is judged. With the 800 on samples 20 to 49, at 0.75, the effort is 87.9. On 25 to 49 it's right.
   - As with bug 1, the effort follows the technique ticket's formula from the zones with the option
     off, so the owner may have to agree to a change.

### For the owner to decide
- **With `idle_percent`, a stroke can differ from another recording of itself,** at the same speed
  and with no noise. Take 8,000 × min(1, 10t, 8(1 − t)) with zeros around it, and start each recording
  at any tenth of a sample. At 2%, with 100 samples to the drive, 32 of the 100 pairs had a departure,
  by up to 7.85. That was 50 pairs with 80 samples, 14 with 120, and none with 200.
- **A higher peak can give a false departure at an `idle_percent` of just 2.** T with 1,000 added to
  samples 15 to 49 is also force high in the catch, by 5.48. README.md saw that "at 20% and not at
  10%". This and the last bear on NOTES.md's second question.
- **A sharp peak that has only moved shows as force both ways, as well as timing.** With 101 samples,
  min(84i, 84(100 − i)) against a best of min(140i, 60(100 − i)) is late, but also low by 9.33 and
  high by 7.43 in the leg drive. A `warp_penalty` of 10 gives timing alone. README.md has no such limit.
