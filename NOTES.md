# Notes

## Open questions
None.

## Rules that must always hold
1. I get exactly the cost and the alignment that a plain row-by-row version gives, ties included.
2. An alignment covers both curves from start to finish, and never skips a sample or steps backward.
3. A stroke compared with itself shows no departure.
4. Pulling harder or softer in one stretch isn't reported as bad timing, or as bad force where the
   strokes agree. README.md gives the limit, where the curves can't tell force from timing.
5. A stroke that's evenly harder shows force alone, one that's evenly slower isn't reported as bad
   force, and a peak that really comes early or late shows as timing.
6. A difference is only called recurring if enough strokes really had it, each counted once.
7. A curve that can't be compared is refused with a reason, and leaves my session as it was.
8. A session gives me just what `compare` would, whatever strokes came before.

## Other rules
- Negative forces are accepted, since a sensor can read below zero near the catch. They show in their
  own zone's force, but don't count toward a stroke's peak or its strength.
- Drift is a share of each stroke's own drive, so a stroke that's evenly slower has none.
- A departure ends where its phase does. One that goes on into the next phase is reported in both.
- A departure is judged on a zone's mean, so a blip much shorter than 5% of the drive may not show.
- A stroke with no force at all is compared like any other, and counts toward its session.
