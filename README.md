# rowing

A Stet package for training software. It aligns each rowing stroke's force curve with the rower's
best one by dynamic time warping, and says where force ran high or low, where timing drifted, and
which differences recur over a session.

Add it with `stet add PATH/TO/THIS/FOLDER crew/rowing`, and then:

```stet
import crew/rowing { Best, Session }

fn main() {
  var session = Session(Best([0, 300, 600, 780, 800, 720, 580, 400, 200, 0]))
  for _ in 0..3 {
    comparison = session.add([0, 300, 600, 780, 800, 720, 480, 400, 200, 0])
    for found in comparison.departures {
      Console.print("{found.difference}, from {found.from}% to {found.to}% of the drive")
    }
  }

  for habit in session.recurring() { Console.print("{habit.difference}: {habit.strokes} strokes") }
}
```

It ends by printing `force low in the body swing: 3 strokes`. For a longer demo that draws a stroke,
run `stet build demo/main.stet -o tmp/demo && tmp/demo`.

## Judging by technique
Most training is rowed well below the best stroke's pressure, so every stroke is slower and low in
every phase. To judge the shape apart from that, turn on `technique`. Here's a steady session, at
75% of the best's effort and with a dip in the body swing, and then some paddling:

```stet
import crew/rowing { Best, Options, Session, Technique }

fn main() {
  race: List<i16> = [0, 300, 600, 780, 800, 720, 580, 400, 200, 0]
  var session = Session(Best(race, Options { technique: Technique {} }))
  for _ in 0..3 { _ = session.add([0, 225, 450, 585, 600, 540, 360, 300, 150, 0]) }
  for _ in 0..20 { _ = session.add([0, 50, 90, 160, 120, 150, 100, 60, 50, 0]) }

  if session.mean_effort(:steady) is some(effort) {
    Console.print("{session.strokes_at(:steady)} steady strokes, at {effort.to_fixed(0)}% effort")
  }

  for habit in session.recurring(pressure: :steady) {
    Console.print("{habit.difference}: {habit.strokes} strokes")
  }
}
```

It prints `3 steady strokes, at 75% effort`, and then just `force low in the body swing: 3 strokes`.

- **Effort** is in percent of the best's. In each zone, a curve's level is its mean force over the
  pairs of points that were compared there. The zones that count are those where the best's level is
  above zero and at least a quarter of its highest. Effort is the median of the stroke's level over
  the best's in those, to nine decimal places, and is never below 0.
- **Pressure** goes by the effort, rounded to a whole percent. Below 40 is `:light`. Otherwise 85 or
  more is `:hard`, and the rest is `:steady`. To change those, pass
  `Technique { light_below: 30, hard_from: 90 }`. The first is from 1 to 100, and the second from 1
  to 1,000.
- **A steady or hard stroke** is scaled to an effort of 100. Each zone's `force` is that level less
  the best's, and departures follow from those zones, but are never `:slower` or `:quicker`. Drift,
  `path`, `extra_time` and `shape_distance` are as with the option off.
- **A light stroke** is paddling or resting. It has no departures, and is otherwise as with the
  option off. It counts in `session.strokes`, but has no say in any habit or its share.

It has these limits, as well as those under "How strokes are compared":
- **A change of force over about half of the drive can't be told from a change of effort.** Strictly,
  it has to touch fewer than half of the zones that count. For a broad arch that's 7 zones, so 30% of
  the drive anywhere, or 35% if it starts where a zone does. It's less for a narrow arch. Beyond that
  the effort is wrong, so the fault can be missed, and the rest can show as the opposite fault.
- Timing is found as with the option off. If a stroke is warped when it shouldn't be, its effort can
  be wrong too.
- If the best has no zone whose mean force is above zero, every stroke's effort is 100, and a change
  of effort shows as force.

## Leaving out idle samples
A recorder starts before the catch and stops after the finish, which makes a clean stroke look slow
and late. To leave those samples out, set `idle_percent` to a whole number from 0 to 20. **Choose a
percent that's above your sensor's noise,** as a share of your softest strokes' peaks, but not far
above it.

```stet
import crew/rowing { Best, Options }

fn main() {
  best = Best([0, 300, 600, 780, 800, 720, 580, 400, 200, 0], Options { idle_percent: 2 })
  found = best.compare([4, -3, 9, 0, 300, 600, 780, 800, 720, 580, 400, 200, 0, 6, -2])
  Console.print("{found.departures.size} departures, and a path of {found.path.size} pairs")
}
```

It prints `0 departures, and a path of 15 pairs`. `Session(best)` leaves them out in the same way.

- **A sample is idle** if it's at most that percent of its own stroke's highest sample.
- **The drive** runs from the first sample that isn't idle to the last, plus one more at each end
  where there is one. Idle samples inside it stay. A stroke with no sample above zero is left whole.
- **A stroke is judged by its drive alone, against the best's drive.** So the best can be a recording
  too, and its zones and phases are shares of its drive.
- **The path** numbers both curves' samples as you gave them. The stroke's samples before its drive
  are paired with the best's first sample, and those after it with the best's last. Any that were
  left out of the best are paired with the nearer end of the stroke's drive.
- The limit of 16,384 samples is on the curve as you gave it, and `align` never leaves any out.

It has these limits:
- **A blip above that percent can't be told from the catch, nor a very soft finish from rest.**
- **A soft finish can give the opposite advice.** At 10%, a last quarter at 0.3 of the best's force
  also shows as quicker, late, and high in the body swing and the finish. On a smooth arch, that can
  happen at 5%.
- **One knock during a rest can count as a steady stroke,** since it's cut down to a drive of its own.
- The higher the percent, the more of the real slopes is taken for rest, and more still in a stroke
  with a higher peak. So a harder stretch at the peak may also show as a quicker drive, and as force
  at the catch and the finish. Even at 2%, a leg drive that's 25% harder can be high in the catch too.
- A drive is cut at whole samples, so the same shape at another speed may show a departure. So may
  two recordings of one steep stroke, even at 2% and with 120 samples.

## The interface
A curve is the force during one drive: 1 to 16,384 evenly spaced `i16` samples. Cut it from the catch
to the finish, or set `idle_percent`. Use any unit and sample rate, but the same ones for every
stroke. A curve that's `:empty` or `:too_long`, or a best stroke with `:no_force`, fails with a
`CurveError`.

| Call | What it does |
|-|-|
| `Best(samples, options)` | Keeps the stroke to compare others with. The options can be left out. |
| `best.compare(stroke)` | Returns a `Comparison`. |
| `Session(best)`, `session.add(stroke)` | Does the same, and counts the stroke's differences. |
| `session.recurring(min_percent, pressure)` | Lists the differences that were in at least two strokes and that share of all that aren't light (25% by default), the most frequent first. If a pressure is given, it goes by that pressure's strokes alone. |
| `session.strokes_with(difference, pressure)` | Counts the strokes that had a difference, at that pressure if one is given. |
| `session.strokes`, `session.strokes_at(pressure)` | Counts all the strokes that were accepted, or those at a pressure. |
| `session.mean_effort(pressure)` | The mean effort of those strokes, or none if there weren't any. |
| `align(best, stroke, warp_penalty)` | Plain dynamic time warping of the samples as they are. Returns the cost and the path. |

| A `Comparison` has | Which is |
|-|-|
| `departures` | Each stretch that's outside a tolerance, with its `difference`, `from`, `to` and `amount`. A difference is `:slower`, `:quicker`, or one such as `:during(:legs, :late)`. |
| `zones` | `force` and `drift` for each 5% of the drive, for a chart. |
| `extra_time` | How much longer the drive took, in percent. |
| `shape_distance` | One number for how unlike the shapes are. It's 0 for the same shape at any strength and speed. |
| `path` | The pairs of sample indexes that were matched. |
| `effort` | The stroke's `percent` of the best's effort, and its `pressure`. It's none unless `technique` is on. |

The phases are `:catch` (the first 15% of the best stroke's time), `:legs` (to 50%), `:body` (to
75%) and `:finish`. The faults are `:force_high`, `:force_low`, `:early` and `:late`. By default a
departure is more than 5% of the best's peak in force, 3% of the drive in drift, or 5% in duration.
To change one, pass `Options { tolerances: Tolerances { force: 8.0 } }`. A tolerance can't be
negative, and `warp_penalty` and `min_percent` are from 0 to 100.

## How strokes are compared
Left to itself, warping explains nearly everything as timing. So `compare` stretches both curves to
the same length and scales them to the same strength before it aligns them, and then reads the real
forces along that path. A stronger stroke then shows as force alone, and a slower one as duration
alone. A stroke is only taken to be stronger or weaker as far as its peak and its total force both
say so, and only a peak that's held for a twentieth of the drive counts there. Warping isn't limited
to a band, but each step of it costs `Options.warp_penalty`, 25% of the peak by default. It's only
used if it fits better than the unwarped stroke, scaled by its median ratio to the best. The defaults
were chosen on made-up strokes, so try them on your own.

On a slope, weak and late can be the very same curve, and one rule settles it. **If a stroke agrees
with the best over most of the drive, and is only harder or only softer in the rest, that's force,
unless its peak has moved.** A stroke can meet that in two ways, with `technique` on or off. Amounts
are in percent of the best's peak, at the same share of the drive.

| | As it was rowed | Scaled to an effort of 100 |
|-|-|-|
| It agrees if | over half of its points are within 3% | at most 8 of its 20 zones are over 2% harder |
| It's only harder if | some zone is over 2% harder, and none is that much softer | what's softer adds up to at most a third of what's harder, or an eighth if it's harder at an end |
| Its peak has moved if | that's over 3% of the drive away, and stretching each side of it leaves under a sixth of the difference, and at most 2% on average | it's harder at an end, and its peak's height is off by over 2% |

Softer is the same the other way round. A stroke is harder at an end if it's over 1% harder in the
first or last two zones where the best pulls, or beyond them.

Any other stroke is left to the penalty. **There, a fault can be missed or show as timing, and force
can show in the wrong place, or the wrong way.** That goes for:
- A stretch over half of the drive, or over about 35% of it if the stroke is also evenly harder or
  softer, or differs the other way elsewhere. Samples are joined by straight lines, so a stretch
  reaches to the unchanged sample on each side, which matters on a coarse curve.
- In such a stroke, a stretch that reaches an end and also raises or lowers the peak.
- Two faults of about the same size, one harder and one softer, or a fault in a stroke that's also
  early or late.
- **A noisy sensor.** On made-up steady strokes of 100 samples, a harder leg drive gave force in
  another phase in hardly any with noise of 0.5% of the peak, one in eight at 1%, and most at 2%. It
  was missed in one in fourteen at 1%, and one in six at 2%.
- Any stroke with a `warp_penalty` of 0, which asks for free warping, and turns the rule off.

Real timing that only ever lowers the force, or only raises it, is reported as force. So a rise
that's late, but soon catches up, shows as force low. A peak that has moved can do that at the one
strength that lays its longer side on the best's, if the curves are noisy, the sides aren't evenly
stretched, or there's rest around them.

There are other limits too:
- Drift reads low, since warping has a price. A smooth peak that's 5% late may show as 2.5%, which is
  within the tolerance. A lower `warp_penalty` shows more of it.
- A sharp peak that has only moved may show force as well as timing, for the same reason.
- Remove wild samples first, above all from the best stroke, whose highest sample is its peak. One
  that's over twice the real peak there can hide every stroke's timing. In another stroke, one that's
  many times the peak, either way, can hide that stroke's.
- With fewer than about 15 samples, straight lines miss enough of the curve that a stroke that's only
  slower or quicker may show a difference in force.

## Speed
The table is filled an anti-diagonal at a time, with vector instructions and in exact integers.
`compare` first fills just the 32 cells of each that are nearest to no warping, then 64, and then the
whole table. It stops as soon as no path outside could be as cheap, so the answer is always the whole
table's. On one core of a recent Xeon, with strokes of about 200 samples:

| | AVX-512 | AVX2 | Row by row |
|-|-|-|-|
| A season of 200 sessions of 1,500 strokes | 0.9 s | 1.5 s | |
| `session.add`, for each stroke | 3 µs | 5 µs | |
| `align`, which always fills the whole table | 13 µs | 19 µs | 90 µs |

Judging by technique adds about a third to the time of `session.add`, and `idle_percent` a sixth.
`best.compare` takes about a quarter longer than `session.add`, since a session keeps its working
memory. That's about 18 KB for such strokes, and depends on the longest one, not on how many there
are. A stroke that's nothing like the best, or any with a `warp_penalty` of 0, takes about 18 µs. Two
curves of the greatest length take up to 0.2 s and 135 MB.

To time your own machine, run `stet build bench/season.stet -o tmp/season && tmp/season`.
bench/align.stet times `align` and the longest curves.

## What's proved, and what's tested
### Proved, for every input
The proofs take some formulas as given, so those are only tested: stretching a curve, its strength
and scaling, the shape distance, effort, whether a peak has moved, and whether a stroke meets the
rule for force at an effort of 100. They also say nothing of the compiler's vector instructions, time
or memory.

Alignment:
- `align` gives exactly the cost and path of the row-by-row version in tests/plain.stet, ties
  included, and no path is cheaper. Both are proved to give the one that dtw/warp.stet defines.
- When `compare` warps, it gets that same cost and path for its scaled curves, whether a band or the
  whole table found it. Each point of the path then goes to its nearest sample.
- The path from `align`, `compare` or `session.add` starts at both first samples, ends at both last
  ones, and never skips a sample or steps backward.

Comparing, where a curve is just its drive if idle samples are left out:
- A stroke compared with itself shows no departure, with any options.
- Before any scaling by effort, a zone's force and drift are the mean differences between the points
  of the stretched curves that were paired there.
- With `technique` off, there's a departure exactly when a zone or the duration is outside its
  tolerance. Each has the right name, covers the whole stretch that has its fault within one phase,
  and gives the largest amount there. No such stretch is missed or listed twice, and they come in the
  order of the drive.
- If a stroke is found to meet the rule for force above, and `warp_penalty` isn't 0, it isn't warped,
  and nothing is early or late. The rule goes by the stretched curves and their 20 zones.
- The median ratio that scales an unwarped stroke is exact. Finding it is only skipped if the warped
  stroke fits better than the unwarped one could at any strength, apart from the rounding of floats.

Judging by technique:
- A stroke has an effort and a pressure exactly when the option is on. The effort is never below 0,
  the best's own is exactly 100, and the pressure follows from it by the two limits. That any other
  stroke's effort is the right median is only tested.
- A light stroke has no departures, and keeps its zones. A steady or hard one has the departures of
  its scaled zones, by the rules above, and is never slower or quicker. Each of those zones is the
  mean difference between the points that were paired there, with the stroke at an effort of 100.
- A zone is only reported as force high if the stroke, at an effort of 100, is above the best at some
  pair of points that was compared there, and only as force low if it's below.
- The option never changes the path, the drift, the extra time or the shape distance. A stroke that
  isn't light has the same early and late departures with it as without.

Leaving out idle samples:
- Each curve's drive is the one that's defined above, and a stroke is judged by the two drives alone.
  With the option off, those are the whole curves.
- The path pairs the samples that were left out as it says above.
- If a stroke has a sample above zero, and starts and ends idle, then more idle samples at either end,
  up to 16,384 in all, change nothing but its path. Adding them around the best is only tested.

Sessions and refusals:
- `session.add` returns just what `compare` does, to the last bit, whatever strokes came before.
- A session counts a stroke once for each difference among its departures. A difference is listed
  as recurring exactly when its count is high enough, and the most frequent comes first. That holds
  for the strokes that aren't light, and for those at each pressure.
- A stroke counts at its own pressure and at no other. Adding a light one leaves every habit as it
  was, and nothing recurs among light strokes.
- Curves are refused in just the cases above, and a refused stroke leaves a session as it was.
- `align`, `compare` and `session.add` always end. No call panics, unless a session's counts
  overflow, after 2^56 strokes. Those three counters are the only unproved guards that `stet add`
  tells of. It runs some of the proofs to see that, which takes a minute or two. An option that's out
  of its range panics in your own code, before the call, so check any that a user gives you.

### Only tested
- `compare` gives exactly the answer of tests/plain_compare.stet, which has its own formulas, fills
  the whole table and takes no shortcuts, to the last bit of each number. That's what checks the
  formulas that the proofs take as given, and that no shortcut's rounding changes an answer.
- Optimized builds, with and without AVX-512, are set against the plain versions: `align` on every
  pair of sizes up to 70 and on 5,000 strokes, `compare` on 30,000 ordinary and odd curves with
  `technique` off, as many with it on and as many with `idle_percent`, and both `compare` and a
  session on 15 pairs of up to 16,384 samples. That last test needs over 2 GB.
- An ordinary stroke is compared without filling the whole table.
- Strength isn't reported as timing, nor speed as force, and a dip is found in its own phase.
- One harder or softer stretch meets the rule for force, and so shows no timing and just the force
  that a sample-for-sample mean gives. That's tried on generated shapes, stretches, units and speeds,
  with `idle_percent` off. It leaves out about one stroke in 10,000 that's the very same curve as a
  peak that has moved.
- By technique, a stretch of up to 28% of the drive that keeps off the ends, or leaves the top alone,
  shows as just that at any effort, and the effort is that of the rest. A small difference the other
  way doesn't move a clear stretch that keeps off the ends, with the option on or off.
- A peak that has moved shows as timing, even if either curve has a tall sample. A sharp one does at
  any strength.
- A blip hardly changes a stroke's strength. A reading below zero, however deep, isn't taken for
  strength or for the peak.
- By technique, the best's own shape shows no departure at another effort or speed, and a short
  stretch on a curve's flat top shows by the same amount at any effort that's judged.
- A session that's never given the light strokes has the same habits, to the last bit.
- A pressure's mean effort.
- A habit's mean amount, that none is listed twice, the order of habits that are equally frequent,
  and the reason that's given for refusing a curve.
