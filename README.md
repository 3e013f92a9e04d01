# rowing

This is a Stet package for training software. It aligns each rowing stroke's force curve with the
rower's best one, by dynamic time warping. It then says where force ran high or low, where timing
drifted, and which differences recur over a session.

You give it one **curve** for the best stroke, and one for each stroke to compare. A curve is the
force during one drive, as 1 to 16,384 evenly spaced `i16` samples. Use any unit and sample rate, but
the same ones for every stroke.

## Reviewing a session
**Real training usually wants both `technique` and `idle_percent`,** which are off by default.
- Most strokes are rowed well below the best's pressure, so they'd be slower and low in every phase.
  `technique` judges a stroke's shape apart from its effort.
- A recorder starts before the catch and stops after the finish, which makes a clean stroke look slow
  and late. `idle_percent` leaves those samples out. Choose a percent that's above your sensor's
  noise, as a share of your softest strokes' peaks, but not far above it. Without it, you have to cut
  each curve from the catch to the finish yourself.

Add the package with `stet add PATH/TO/THIS/FOLDER crew/rowing`. That runs some of its proofs, which
takes a minute or two. This program reviews three steady strokes that have a dip, and some paddling:

```stet
import crew/rowing { Best, Options, Session, Technique }

fn main() {
  race: List<i16> = [0, 300, 600, 780, 800, 720, 580, 400, 200, 0]
  steady: List<i16> = [4, -3, 9, 0, 225, 450, 585, 600, 540, 360, 300, 150, 0, 6, -2]
  paddling: List<i16> = [2, 0, 50, 90, 160, 120, 150, 100, 60, 50, 0, 1]

  var session = Session(Best(race, Options { technique: Technique {}, idle_percent: 2 }))
  for number in 1..=3 {
    for found in session.add(steady).departures {
      Console.print("Stroke {number}: {found.difference}, from {found.from}% to {found.to}%")
    }
  }

  for _ in 0..20 { _ = session.add(paddling) }

  if session.mean_effort(:steady) is some(effort) {
    Console.print("{session.strokes_at(:steady)} steady strokes, at {effort.to_fixed(0)}% effort")
  }

  for habit in session.recurring() {
    Console.print("Habit: {habit.difference}, in {habit.strokes} strokes")
  }
}
```

It prints:

```text
Stroke 1: force low in the body swing, from 60% to 75%
Stroke 2: force low in the body swing, from 60% to 75%
Stroke 3: force low in the body swing, from 60% to 75%
3 steady strokes, at 75% effort
Habit: force low in the body swing, in 3 strokes
```

For a longer demo that draws a stroke, run `stet build demo/main.stet -o tmp/demo && tmp/demo`.

## The interface
| Call | What it does |
|-|-|
| `Best(samples, options)` | Keeps the stroke to compare others with. The options can be left out. |
| `best.compare(stroke)` | Returns a `Comparison`. |
| `Session(best)`, `session.add(stroke)` | Does the same, and counts the stroke's differences. |
| `session.recurring(min_percent, pressure)` | Lists the habits, the most frequent first. A habit is a difference that was in at least two strokes, and in `min_percent` of all that aren't light (0 to 100, and 25 by default). If a pressure is given, it goes by that pressure's strokes alone. |
| `session.strokes_with(difference, pressure)` | Counts the strokes that had a difference, at that pressure if one is given. |
| `session.strokes`, `session.strokes_at(pressure)` | Counts all the strokes that were accepted, or those at a pressure. |
| `session.mean_effort(pressure)` | Gives the mean effort of those strokes, or none if there weren't any. |
| `align(best, stroke, warp_penalty)` | Returns the cost and the path of plain dynamic time warping, on all of the samples as they are. |

A curve that's `:empty` or `:too_long`, or a best stroke with `:no_force`, fails with a `CurveError`.
Idle samples count toward a curve's length. **An option that's out of its range panics** in your own
code, before the call, so check any that a user gives you.

| `Options` has | By default | Which is |
|-|-|-|
| `technique` | off | `Technique {}`, or one with other limits. `light_below` is from 1 to 100, and `hard_from` from 1 to 1,000. |
| `idle_percent` | off | A whole number from 0 to 20. |
| `tolerances` | `Tolerances { force: 5.0, drift: 3.0, time: 5.0 }` | What a departure has to exceed, in percent of the best's peak, of the drive and of the best's duration. None can be negative. |
| `warp_penalty` | 25 | What each step of warping costs, from 0 to 100 percent of the peak. |

| A `Comparison` has | Which is |
|-|-|
| `departures` | Each stretch that's outside a tolerance, with its `difference`, `from`, `to` and `amount`. |
| `zones` | The `force` and `drift` of each zone, which is 5% of the drive. |
| `extra_time` | How much longer the drive took, in percent. |
| `shape_distance` | One number for how unlike the shapes are. It's 0 for the same shape at any strength and speed. |
| `path` | The pairs of sample indexes that were matched. |
| `effort` | The stroke's `percent` of the best's effort, and its `pressure`. It's none unless `technique` is on. |

A difference is `:slower`, `:quicker`, or a phase and a fault, such as `:during(:legs, :late)`. The
phases are `:catch` (the first 15% of the best stroke's time), `:legs` (to 50%), `:body` (to 75%) and
`:finish`. The faults are `:force_high`, `:force_low`, `:early` and `:late`. A stretch that goes on
into the next phase is a departure in each.

## The rules
### Aligning
Left to itself, warping explains nearly everything as timing. So `compare` stretches both curves to
the same length and scales them to the same strength before it aligns them, and then reads the real
forces along that path. A stronger stroke then shows as force alone, and a slower one as duration
alone.

A stroke is only taken to be stronger or weaker as far as its peak and its total force both say so,
and only a peak that's held for a twentieth of the drive counts there. Warping isn't limited to a
band, but it's only used if, with its penalties, it fits better than the unwarped stroke scaled by
its median ratio to the best.

### The rule for force
On a slope, weak and late can be the very same curve, and one rule settles it. **If a stroke agrees
with the best over most of the drive, and is only harder or only softer in the rest, that's force,
unless its peak has moved.** A stroke can meet that in two ways, with `technique` on or off. Amounts
are in percent of the best's peak, at the same share of the drive.

| | As it was rowed | Scaled to an effort of 100 |
|-|-|-|
| It agrees if | over half of its points are within 3% | at most 8 of its 20 zones are over 2% harder |
| It's only harder if | some zone is over 2% harder, and none is that much softer | what's softer adds up to at most a third of what's harder, or an eighth if it's harder at an end |
| Its peak has moved if | that's over 3% of the drive away, and stretching each side of it leaves under a sixth of the difference, and at most 2% on average | it's harder at an end, and its peak's height is off by over 2% |

Softer is the same the other way round. A stroke is harder at an end if it's over 1% harder in the
first or last two zones where the best's level is over 2%, or beyond them. Any other stroke is left
to the penalty. A `warp_penalty` of 0 asks for free warping, and turns the rule off.

### Judging by technique
- A curve's **level** in a zone is its mean force over the pairs of points that were compared there.
  A zone counts if the best's level is above zero and at least a quarter of its highest.
- **Effort** is the median of the stroke's level over the best's in the zones that count. It's in
  percent, to nine decimal places, and is never below 0.
- **Pressure** goes by the effort, rounded to a whole percent. Below `light_below` (40) is `:light`.
  Otherwise `hard_from` (85) or more is `:hard`, and the rest is `:steady`.
- **A steady or hard stroke** is scaled to an effort of 100. Each zone's `force` is then its level
  less the best's. Departures follow from those zones, and are never `:slower` or `:quicker`. Drift,
  `path`, `extra_time` and `shape_distance` are as with the option off.
- **A light stroke** is paddling or resting. It has no departures, and is otherwise as with the
  option off. It counts in `session.strokes`, but has no say in any habit or its share.

### Leaving out idle samples
- **A sample is idle** if it's at most `idle_percent` of its own curve's highest sample.
- **The drive** runs from the first sample that isn't idle to the last, plus one more at each end
  where there is one. Idle samples inside it stay. A stroke with no sample above zero is left whole.
- **A stroke is judged by its drive alone, against the best's drive.** So the best can be a recording
  too, and its zones and phases are shares of its drive.
- **The path** numbers both curves' samples as you gave them. The stroke's samples before its drive
  are paired with the best's first sample, and those after it with the best's last. Any that were
  left out of the best are paired with the nearer end of the stroke's drive.

## The limits
The defaults were chosen on made-up strokes, so try them on your own.

### Your samples
- **Remove wild samples first,** since they're neither refused nor ignored. The best's highest sample
  is its peak, and one that's over twice the real peak there can hide every stroke's timing. In
  another stroke, one that's many times the peak, either way, can hide that stroke's.
- With fewer than about 15 samples, straight lines miss enough of the curve that a stroke that's only
  slower or quicker may show a difference in force.

### Force taken for timing
**If a stroke is left to the penalty, a fault can be missed or show as timing, and force can show in
the wrong place, or the wrong way.** That can happen in these cases:
- A stretch covers over half of the drive. If the stroke is also evenly harder or softer, or differs
  the other way elsewhere, the limit is about 35%. Samples are joined by straight lines, so a stretch
  reaches to the unchanged sample on each side, which matters on a coarse curve.
- In such a stroke, a stretch reaches an end and also raises or lowers the peak.
- There are two faults of about the same size, one harder and one softer, or the stroke is also early
  or late.
- **The sensor is noisy.** On made-up steady strokes of 100 samples, a harder leg drive gave force in
  another phase in hardly any with noise of 0.5% of the peak, one in eight at 1%, and most at 2%. It
  was missed in one in fourteen at 1%, and one in six at 2%.
- The `warp_penalty` is 0.

### Timing taken for force
- Real timing that only ever lowers the force, or only raises it, is reported as force. So a rise
  that's late, but soon catches up, shows as force low.
- A peak that has moved can be reported as force too, near the one strength that lays its longer side
  on the best's. That takes noise of about 1%, sides that aren't evenly stretched, or rest around the
  curves.
- Drift reads low, since warping has a price. A smooth peak that's 5% late may show as 2.5%, which is
  within the tolerance. A lower `warp_penalty` shows more of it.
- For the same reason, a sharp peak that has only moved may show force as well as timing.

### With `technique`
- **A change of force over about half of the drive can't be told from a change of effort.** Strictly,
  it has to touch fewer than half of the zones that count. For a broad arch that's 7 zones, so 30% of
  the drive anywhere, or 35% if it starts where a zone does. It's less for a narrow arch. Beyond that
  the effort is wrong, so the fault can be missed, and the rest can show as the opposite fault.
- If a stroke is warped when it shouldn't be, its effort can be wrong too.
- If the best has no zone whose level is above zero, every stroke's effort is 100, and a change of
  effort shows as force.

### With `idle_percent`
- **A blip above that percent can't be told from the catch, nor a very soft finish from rest.**
- **A soft finish can give the opposite advice.** At 10%, a last quarter at 0.3 of the best's force
  also shows as quicker, late, and high in the body swing and the finish. On a smooth arch, that can
  happen at 5%.
- **One knock during a rest can count as a steady stroke,** since it's cut down to a drive of its own.
- The higher the percent, the more of the real slopes is taken for rest, and more still in a stroke
  with a higher peak. So a harder stretch at the peak may also show as a quicker drive, and as force
  at the catch and the finish. Even at 2%, a leg drive that's 25% harder can be high in the catch too.
- A drive is cut at whole samples, so the same shape at another speed may show a departure. So may
  two recordings of one steep stroke, even at 2% and with 120 samples.

### Time and memory
The alignment table is filled an anti-diagonal at a time, with vector instructions. `compare` tries a
narrow band of it first, and only fills the rest if a cheaper path could be there. These times are
for one core of a recent Xeon, and strokes of about 200 samples:

| | AVX-512 | AVX2 | Row by row |
|-|-|-|-|
| A season of 200 sessions of 1,500 strokes | 0.9 s | 1.5 s | |
| `session.add`, for each stroke | 3 µs | 5 µs | |
| `align`, which always fills the whole table | 13 µs | 19 µs | 90 µs |

`technique` adds about a third to the time of `session.add`, and `idle_percent` a sixth. A stroke
that's nothing like the best, or any with a `warp_penalty` of 0, takes about 18 µs. `best.compare`
takes about a quarter longer than a session, which keeps its working memory. That's about 18 KB, and
depends on the longest stroke, not on how many there are. Two curves of the greatest length take up
to 0.2 s and 135 MB.

To time your own machine, run `stet build bench/season.stet -o tmp/season && tmp/season`, or the same
with bench/align.stet.

## What's proved, and what's tested
### Proved, for every input
- **Alignment.** `align` gives exactly the cost and path of the row-by-row version in
  tests/plain.stet, ties included, and no path is cheaper. When `compare` warps, it gets the same for
  its scaled curves, and takes each point to its nearest sample. Every path covers both curves from
  start to finish, and never skips a sample or steps backward.
- **A stroke compared with itself** shows no departure, with any options. By technique, its effort is
  exactly 100.
- **Zones.** A zone's force and drift are the mean differences between the points that were paired
  there, with a steady or hard stroke at an effort of 100.
- **Departures** are exactly the stretches of zones, and the duration, that are outside a tolerance,
  apart from those that `technique` leaves out. Each has the right name, place and largest amount.
  None is missed or listed twice, and they come in the order of the drive.
- **Warping.** A stroke that's found to meet the rule for force isn't warped, and nothing in it is
  early or late. The median ratio is exact, and is only skipped if the warped stroke fits better than
  the unwarped one could at any strength, apart from the rounding of floats.
- **Technique.** A stroke has an effort exactly when the option is on. It's never below 0, and the
  pressure follows from it. A zone is only force high if the stroke, at an effort of 100, is above
  the best at some pair that was compared there, and only force low if it's below. The option never
  changes the path, the drift, the extra time, the shape distance or a light stroke's zones, nor what's
  early or late in any other stroke.
- **Idle samples** are left out, and paired in the path, as the rules above say. If a stroke has a
  sample above zero, and starts and ends idle, more idle samples at either end change nothing but its
  path, up to the limit on its length.
- **Sessions.** `session.add` returns just what `compare` does, to the last bit, whatever came
  before. A stroke counts once for each of its differences, and at no pressure but its own. A habit
  is listed exactly when its count is high enough, the most frequent first, with or without a
  pressure. A light stroke changes no habit, and nothing recurs among light strokes.
- **Failures.** Curves are refused in just the cases above, and a refused stroke leaves a session as
  it was. `align`, `compare` and `session.add` always end. No call panics, unless a session's counts
  overflow after 2^56 strokes. Those are the three unproved guards that `stet add` tells of.

The proofs say nothing of the compiler's vector instructions, time or memory.

### Only tested
- **The proofs take some formulas as given:** stretching a curve, its strength and scaling, the shape
  distance, levels and effort, whether a peak has moved, and whether a stroke meets the rule for force
  at an effort of 100. To test those and each shortcut's rounding, `compare` has to match
  tests/plain_compare.stet to the last bit. That has its own formulas, and takes no shortcuts.
- The programs in checks/ set optimized builds, with and without AVX-512, against the plain versions.
  They try every pair of sizes up to 70, 5,000 alignments, 90,000 comparisons, and 15 pairs of up to
  16,384 samples, which need over 2 GB.
- An ordinary stroke is compared without filling the whole table.
- Strength isn't reported as timing, nor speed as force, and a dip is found in its own phase.
- One harder or softer stretch shows just its own force, on generated shapes, units and speeds, with
  `idle_percent` off. That leaves out about one in 10,000 that's the same curve as a moved peak.
- By technique, the best's own shape shows no departure at another effort or speed. A stretch of up
  to 28% of the drive that keeps off the ends, or leaves the top alone, shows as just that at any
  effort, and the effort is that of the rest.
- A small difference the other way doesn't move a clear stretch that keeps off the ends.
- A peak that has moved shows as timing, even if either curve has a tall sample. A sharp one does at
  any strength.
- A blip hardly changes a stroke's strength, and a reading below zero isn't taken for strength or for
  the peak.
- More idle samples around the best change nothing but the path.
- A session that's never given the light strokes has the same habits, to the last bit.
- Mean efforts, habits' mean amounts, the order of equally frequent habits and the reason for a
  refusal are right, and no habit is listed twice.
