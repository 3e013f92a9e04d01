# Notes

## Open questions
- The spec gives no longest curve. Is 16,384 samples enough? That's 16 seconds of drive at 1,000
  samples a second, and it lets every cost fit a 32-bit vector lane exactly. Longer curves are
  refused.

## Rules that must always hold
1. I get exactly the cost and the alignment that a plain row-by-row version gives, ties included.
2. An alignment covers both curves from start to finish, and never skips a sample or steps backward.
3. A stroke compared with itself shows no departure.
4. Pulling harder isn't reported as bad timing, and a slower stroke isn't reported as bad force.
5. A difference is only called recurring if enough strokes really had it, each counted once.
6. A curve that can't be compared is refused with a reason, and leaves my session as it was.
