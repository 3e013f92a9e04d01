# Notes

## Open questions
- The spec gives no longest curve. Is 16,384 samples enough? That's 16 seconds of drive at 1,000
  samples a second, and it lets every cost fit a 32-bit vector lane exactly. Longer curves are
  refused.
- The phases are fixed shares of the best stroke's time, since force alone doesn't show when the legs
  or the body stop. Would callers with seat or handle positions want to set their own?

## Rules that must always hold
1. I get exactly the cost and the alignment that a plain row-by-row version gives, ties included.
2. An alignment covers both curves from start to finish, and never skips a sample or steps backward.
3. A stroke compared with itself shows no departure.
4. Pulling harder isn't reported as bad timing, and a slower stroke isn't reported as bad force.
5. A difference is only called recurring if enough strokes really had it, each counted once.
6. A curve that can't be compared is refused with a reason, and leaves my session as it was.

## Other rules
- Negative forces are accepted, since a sensor can read below zero near the catch.
- Drift is a share of each stroke's own drive, so a stroke that's evenly slower has none.
- A departure ends where its phase does. One that goes on into the next phase is reported in both.
- A departure is judged on a zone's mean, so a blip much shorter than 5% of the drive may not show.
- A stroke with no force at all is compared like any other, and counts toward its session.
