# Notes

## Rules that must always hold
Rules 4 to 6 hold within the limits that README.md gives.

1. I get exactly the cost and the alignment that a plain row-by-row version gives, ties included.
2. An alignment covers both curves from start to finish, and never skips a sample or steps backward.
3. A stroke compared with itself shows no departure. Judged by technique, its effort is exactly 100.
4. Pulling harder or softer in one stretch isn't reported as bad timing, or as bad force where the
   strokes agree. Judged by technique, such a stroke has the effort of the rest of its drive, and
   shows that fault unless it's light.
5. A stroke that's evenly harder shows force alone, and one that's evenly slower isn't reported as
   bad force. Judged by technique, the best's own shape shows its effort and no departure, at any
   strength or speed, apart from rounding.
6. A peak that really comes early or late shows as timing at any strength, even where it's the very
   same curve as one harder or softer stretch.
7. Judged by technique, a zone is never force high unless the stroke, scaled to an effort of 100, is
   above the best at some point compared there. The same goes for force low.
8. Judging by technique never changes the alignment, or what's early or late in a stroke that isn't
   light.
9. A light stroke has no departures, and never makes, hides or changes a habit: I get the same habits
   if I leave it out.
10. With idle samples left out, if a stroke has a sample above zero, and starts and ends idle, then
    more idle samples at either end, within the limit on its length, change nothing but its path.
11. A difference is only called recurring if enough strokes really had it, each counted once.
12. A curve that can't be compared is refused with a reason, and leaves my session as it was.
13. A session gives me just what `compare` would, whatever strokes came before.
14. A session's memory doesn't grow with the number of strokes.

## Other rules
- Negative forces are accepted, since a sensor can read below zero near the catch. They count in their
  own zone's force and level, but not toward a stroke's peak or its strength.
- A drive's duration is its number of samples, so 11 samples are 10% slower than 10.
- Drift is a share of each stroke's own drive, so a stroke that's evenly slower has none.
- A departure is judged on a zone's mean, so a blip much shorter than 5% of the drive may not show.
- Rounding may decide a difference of exactly the tolerance.
- A stroke with no force at all is compared like any other, and counts toward its session. Judged by
  technique, it's light.
- An effort that's halfway between two whole percents rounds up, so 39.5 is steady.
- A session that isn't judged by technique has no strokes, and no habits, at any pressure.
