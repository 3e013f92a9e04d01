# Notes

## Open questions
1. **Should a moved peak win where it's the very same curve as one harder or softer stretch?** A
   triangle whose peak moves from 30% to 18%, at 117% strength, is the best's own curve for 70% of the
   drive and harder in the rest. Rule 4 calls that force, and rule 5 timing. It's timing, since that
   was asked for at any strength. With about 1% of noise, or rest around the curves, it can still be
   force within a few percent of that one strength, as README.md says.

## Rules that must always hold
1. I get exactly the cost and the alignment that a plain row-by-row version gives, ties included.
2. An alignment covers both curves from start to finish, and never skips a sample or steps backward.
3. A stroke compared with itself shows no departure.
4. Pulling harder or softer in one stretch isn't reported as bad timing, or as bad force where the
   strokes agree. README.md gives the limits, where the curves can't tell force from timing, or from
   effort.
5. A stroke that's evenly harder shows force alone, one that's evenly slower isn't reported as bad
   force, and a peak that really comes early or late shows as timing at any strength, even a sharp one
   whose longer side is a multiple of the best's. README.md gives the limits. Judged by technique,
   the first shows as effort instead, and a light stroke has no departures.
6. A difference is only called recurring if enough strokes really had it, each counted once.
7. A curve that can't be compared is refused with a reason, and leaves my session as it was.
8. A session gives me just what `compare` would, whatever strokes came before.
9. Judged by technique, the best's own shape shows no departure at any effort or speed, apart from
   rounding and the limits for coarse curves and for a best with no zone above zero. The best itself
   has an effort of exactly 100.
10. Light strokes never make, hide or change a habit: I get the same habits if I leave them out.
11. Judging by technique never changes the alignment, or what's early or late in a stroke that's
    judged.
12. A session's memory doesn't grow with the number of strokes.
13. With idle samples left out, if a stroke has a sample above zero, and starts and ends idle, then
    more idle samples at either end, within the limit on its length, change nothing but its path.
14. Judged by technique, a zone is never force high unless the stroke, scaled to an effort of 100, is
    above the best at some point compared there. The same goes for force low.
15. Judged by technique, a stroke that's the best's shape but for one harder or softer stretch has the
    effort of the rest of its drive. If it's judged, it shows that fault, and no bad force elsewhere.
    README.md gives the limits.

## Other rules
- Negative forces are accepted, since a sensor can read below zero near the catch. They show in their
  own zone's force, but don't count toward a stroke's peak or its strength.
- A drive's duration is its number of samples, so 11 samples are 10% slower than 10.
- Drift is a share of each stroke's own drive, so a stroke that's evenly slower has none.
- A departure ends where its phase does. One that goes on into the next phase is reported in both.
- A departure is judged on a zone's mean, so a blip much shorter than 5% of the drive may not show.
- A stroke with no force at all is compared like any other, and counts toward its session. Judged by
  technique it's light, so it counts among the strokes, but not toward a habit's share.
- A wild sample is neither refused nor ignored. Removing it is the caller's job.
- Readings below zero count in a zone's level.
- An effort that's halfway between two whole percents rounds up, so 39.5 is steady.
- If the limit for hard isn't above the one for light, light comes first and no stroke is steady.
- A session that isn't judged by technique has no strokes, and no habits, at any pressure.
- A sample that's zero or below is idle at any percent, even 0.
- Rounding may decide a difference of exactly the tolerance.
