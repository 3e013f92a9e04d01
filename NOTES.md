# Notes

## Open questions
Rules 4 and 5 have limits, which README.md gives. Are these acceptable?
1. **A long stretch in a stroke that's also a little harder or softer can show as timing.** Take a
   best of min(10i, 800, 8(199 − i)), and add 240 to samples 20 to 69. That's force alone, but at 95%
   of the strength it's also 10% early. Judging the rule for force at the stroke's own strength would
   mend that, but would then call a moved peak force whenever one side keeps its shape.
2. **Drift reads low.** A smooth arch whose peak moves from 40% to 45% of the drive shows a drift of
   2.5%, and so no departure. A default `warp_penalty` of 10 would show 3.5%, but would put more
   changes of force down to timing.
3. **A late peak can show as force alone.** A triangle whose peak moves from 40% to 52%, at 80% of the
   strength, falls along the best's own line. So it's only softer in one stretch, and rule 4 wins.
4. **Should a wild sample be refused or ignored?** One of 2,000 in a best stroke of 800 becomes its
   peak. That blunts the force tolerance and the warping, and a stroke that's 7% late shows no timing.

## Rules that must always hold
1. I get exactly the cost and the alignment that a plain row-by-row version gives, ties included.
2. An alignment covers both curves from start to finish, and never skips a sample or steps backward.
3. A stroke compared with itself shows no departure.
4. Pulling harder or softer in one stretch isn't reported as bad timing, or as bad force where the
   strokes agree. README.md gives the limit, where the curves can't tell force from timing.
5. A stroke that's evenly harder shows force alone, one that's evenly slower isn't reported as bad
   force, and a peak that really comes early or late shows as timing. README.md gives the limits.
6. A difference is only called recurring if enough strokes really had it, each counted once.
7. A curve that can't be compared is refused with a reason, and leaves my session as it was.
8. A session gives me just what `compare` would, whatever strokes came before.

## Other rules
- Negative forces are accepted, since a sensor can read below zero near the catch. They show in their
  own zone's force, but don't count toward a stroke's peak or its strength.
- A drive's duration is its number of samples, so 11 samples are 10% slower than 10.
- Drift is a share of each stroke's own drive, so a stroke that's evenly slower has none.
- A departure ends where its phase does. One that goes on into the next phase is reported in both.
- A departure is judged on a zone's mean, so a blip much shorter than 5% of the drive may not show.
- A stroke with no force at all is compared like any other, and counts toward its session.
