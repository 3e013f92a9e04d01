# Reviews

## 2027-01-06, at 240e9cb
I called optimized builds from a throwaway program. These were all right:
- `align` against a model of my own, on 3,000 pairs full of ties and extremes, at both vector widths.
- Drives, paths, habits and mean efforts against a model, on 12,000 odd recordings, at both widths.
- Curves of 16,384 samples, flat, random or late, which took under 0.2 s and about 135 MB.
- `stet add`, and README.md's three examples.

I also gave eight shapes a known change of speed, effort, timing or force, and found two bugs.

### Bugs
In both, the options are `Options { technique: Technique {} }`. The best has 100 samples, and sample
i is min(400i, 4000, 400(99 − i)). The *weak catch* is the best with 1,200 taken off samples 0 to 9,
but not below 0. As it is, that rightly gives force low in the catch, from 0 to 10, by 30.

1. **A weak or late catch in a steady stroke is reported as force high.**
   - Input: the weak catch, with each sample halved.
   - Right answer: an effort of 50, and no force high. Scaled to an effort of 100, the stroke is
     below the best in the catch, and above it nowhere.
   - It gave: an effort of 50, and one departure, **force high in the catch**, from 0 to 5, by 7.5.
     Ten such strokes make that the session's only habit, so the rower is told the opposite fault.
   - Likewise, take 8 zeros and then the best's samples 0 to 49 and 58 to 99, all halved. It's late,
     but also force high in the catch by 12.31, though in no pair of its path is twice its force above
     the best's. That's 8.21 at an effort of 60, and 18.46 at 40. The demo's arch does it too at 40.
   - These numbers follow the technique ticket's formula for a stroke's level, as NOTES.md reads it,
     so the owner may have to agree to a change.
2. **A short, deep fault on a steep slope vanishes if the stroke is also a little softer.**
   - Input: the weak catch, with each sample times 0.75.
   - Right answer: force low in the catch, from 0 to 10, by 30. README.md said that a short stretch
     shows by the same amount at any effort, and its limits only let a long one show as timing.
   - It gave: an effort of 75, and **no departure at all**. So do 60%, 90% and 96%, while 97% gives
     the right answer. The same dip in the last 10 samples vanishes too, at 75% and 95%.

### For the owner to decide
Here T is the tickets' best, min(100i, 4000, 100(99 − i)).
- **A knock during a rest can count as a stroke.** Against T, by technique, 50 zeros, one sample of
  3,000 and 49 zeros is light. With `idle_percent: 2` it's a drive of 3 samples, steady, and force
  high by 17.5. Two of those among six clean strokes make two habits. That follows the tickets.
- **NOTES.md's second question reaches further than README.md's figures.** With `idle_percent: 10`,
  8,000 × min(1, 10t, 8(1 − t)), for t from 0 to 1, at 100 samples against a best of 120 is force low
  in the catch by 8.26. A false departure also showed at 20% with 150 samples, and at 2% with 25.
  That question's harder peak is right up to 16%, and has three false departures from 17%.
- **An option that's out of range stops the caller's program,** as an `idle_percent` of 21 did when
  it was read at run time. It isn't refused with a reason, as a curve is.
- **By technique, rounding decides a difference of exactly the tolerance.** T with 200 off samples 40
  to 49 has no departure at an effort of 100 or 75, but has one at 80.
