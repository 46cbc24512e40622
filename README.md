# settle

This Stet package tells you how long to run a benchmark or a simulation. It asks you to run your work a
number of times, which is a *batch*, and you give it the batch's total, which is a *reading*. It goes on
asking until it knows the mean as precisely as you want, and then the run has *settled*. You get the mean and
a confidence interval, or else the reason why there's none. It can also compare two versions of your work.

Along the way, it makes the batches long enough for your timer, leaves out the warm-up, and allows for readings
that depend on the ones before. It uses no clock or other port of its own.

## A first example

Add the package with `stet add PATH/TO/settle local/settle`. This program finds the mean of the higher of two
dice, to within 2%:

```stet
import local/settle
import random

fn main() {
  var dice = random.new(1)
  options = settle.Options { source: :simulation, goal: :relative(0.02) }
  report = settle.measure(options, repetitions => {
    var total = 0
    for _ in 0..repetitions { total += max(1 + dice.below(6), 1 + dice.below(6)) }
    F64(total)
  })

  Console.print("{report}")
}
```

Its dice have a fixed seed, so it prints exactly this every time:

    Settled at 4.478 ± 0.057.
    1,480 readings: 0 warm-up, 1,472 kept in 23 groups of 64, 8 left over. Batch size 1.

The first line gives the mean of one repetition, and its 95% confidence interval. The true mean is 4.472. The
second line says what became of each reading. The *warm-up* is any first readings that weren't like the rest.
The *kept* readings give the mean, and neighbors among them are merged into *groups* until the groups look
independent. The *left-over* ones didn't fill a group.

## Timing code

To time code, give your timer's resolution in seconds, and return how long each batch took. This program times
a sort:

```stet
import local/settle

fn main() {
  numbers = List.filled_by(100, at => at * 37 % 101)
  options = settle.Options { source: :timer(1e-6), budget: settle.Budget { seconds: 5.0 } }
  report = settle.measure(options, repetitions => {
    start = Clock.monotonic()
    for _ in 0..repetitions {
      // Use the result, or the compiler may drop the work.
      if not numbers.sorted().is_sorted() { panic("the sort is broken") }
    }

    (Clock.monotonic() - start).float_seconds()
  })

  Console.print("{report}")
  if report.outcome is :settled(time) { Console.print("At most {time.high()} seconds each") }
}
```

Its figures differ from run to run. If it settles, it prints a report like this, and then a last line that
isn't shown here, with the most seconds that a sort takes:

    Settled at 423.2 ± 1.2 ns.
    1,854 readings: 367 warm-up, 1,472 kept in 46 groups of 32, 15 left over. Batch size 5,000.

On a shared machine it often doesn't settle, because the machine's speed keeps changing. Then it prints a
report like this:

    Not settled: the readings kept shifting, between 400 ns and 417 ns, until the budget of seconds ran out. Their rough mean is 408 ns.
    1,462 readings: 626 warm-up, 832 kept in 26 groups of 32, 4 left over. Batch size 5,000.

## Comparing two versions

Two separate runs can differ by more than your change does. So a comparison runs a *baseline* and a *candidate*
in turn, and a change in the machine's speed slows both alike. One batch of each is a *pair*. This program asks
whether a binary search beats a scan:

```stet
import local/settle

fn time_search(repetitions: Int, position_of: fn(Int) -> Int) -> F64 {
  start = Clock.monotonic()
  for at in 0..repetitions {
    if position_of(at % 1000 * 3) != at % 1000 { panic("the search is broken") }
  }

  (Clock.monotonic() - start).float_seconds()
}

fn main() {
  numbers = List.filled_by(1000, at => 3 * at)
  report = settle.compare(
    settle.Options { source: :timer(1e-6), goal: :relative(0.05) },
    baseline: count => time_search(count, wanted => numbers.count(number => number < wanted)),
    candidate: count => time_search(count, wanted => numbers.partition_point(n => n < wanted)),
  )

  Console.print("{report}")
  if report.verdict() == :lower { Console.print("Keep the change") }
}
```

Its figures differ from run to run too. It prints a report like this, and if the candidate is faster, it adds
the last line "Keep the change":

    Settled at a ratio of 0.07954 ± 0.00036. The candidate is faster.
    163 pairs: 24 warm-up, 138 kept in 69 groups of 2, 1 left over. Batch sizes 30,000 and 300,000.

A relative goal gives the ratio of the candidate's mean to the baseline's, and an absolute goal gives their
difference. **"No difference shows" doesn't mean equal.** It means that the interval holds a tie, and the true
difference may be anywhere in it.

## Options

Runs and comparisons take the same options, and only `source` is required.

| Option | Default | What it means |
|-|-|-|
| `source` | | `:timer(resolution)` for times in seconds, or `:simulation` for exact numbers in any unit, which may be negative |
| `goal` | `:relative(0.01)` | How far the interval may reach on each side. It can also be `:absolute(amount)` |
| `confidence` | 0.95 | How often an ordinary interval should hold the true mean |
| `min_groups` | 20 | The fewest groups behind an interval. It's at least 10, and a run needs four times as many readings |
| `min_readings` | 100 | The fewest readings behind an interval, and when the first look is |
| `event_size` | none | How far one rare event would move one repetition's result. It's finite, and 0 or more. A timer's runs ignore it |
| `first_batch` | 1 | The repetitions in the first batch. A simulation's batches all have this many |
| `min_ticks` | 1000 | How many times the timer's resolution a kept reading has to last |
| `budget` | 30 seconds, 10^6 readings, 10^12 repetitions | The run ends at the first of these. Its seconds are a timer's readings, plus any `extra_seconds` that you give `record` |

With the defaults a run takes at least 125 readings, so raise the budget's seconds for work that takes more than
about 0.2 s, or for a timer that's coarser than about 0.1 ms. If several parts of the budget run out together,
the report names readings first, then repetitions, and then seconds.

## Reading a report

A run ends in one of three ways.

| `report.outcome` | What to do |
|-|-|
| `:settled(estimate)` | Use its `mean`, `half_width`, `low()` and `high()`, which are for one repetition. `covers_drift` is true of a drift interval |
| `:kept_shifting(limit, spread)` | Look for what's changing, such as a growing cache or a busy machine. A looser goal only helps if the warm-up ends |
| `:out_of_budget(limit, obstacle)` | Raise that limit. The obstacle says what was missing, and has the interval if there was one |

`report.tally` counts the readings that were warm-up, kept and left over, and its `role(n)` says which
the nth was. A comparison's report has a verdict too, and counts pairs.

| In the report | What it is |
|-|-|
| `verdict()` | `:lower` or `:higher` if the whole interval is strictly on that side of a tie, or else `:no_difference_shows`. It's none unless the comparison settled |
| `outcome` | As for a run. Its figures are the candidate's mean over the baseline's if `is_ratio`, or else minus it |
| `batches`, `kept_means` | Each has a `baseline` and a `candidate`. There are no means if no pair was kept |
| `pairs` | The tally, in pairs. `has_lone_reading` is true if the seconds ran out in mid-pair |
| `role(n)` | What became of the nth reading, in the order that they were run. `settle.version_of(n)` says whose it was |

## Running the loop yourself

`measure` and `compare` run the loop for you. Run it yourself if you need to charge other time to the budget or
to mark a reading, or if both versions change the same variable, which two closures can't.

- For a run, make a `Sampler`. While its `next` is `:run(repetitions)`, run that many and pass their total to
  `record`. Then `next` is `:done(report)`.
- For a comparison, make a `Comparison`. It works in the same way, but its `next` is
  `:run(version, repetitions)`, where the version is `:baseline` or `:candidate`.

demo/main.stet has both loops, and also measures a simulated queue. Build it with
`stet build demo/main.stet -o tmp/demo`.

### Extra seconds

`record` takes `extra_seconds`, for any time that a batch took besides its reading, such as its setup. That's
also how to limit a simulation's time. `measure` has no clock, so it never charges a simulation any seconds,
however long it takes.

A batch only grows if the next one, or the next pair, is expected to fit the seconds that are left. That
includes extra seconds for each repetition, at the lower rate of that version's last two readings, or none
if it has had only one. So a setup that's paid once doesn't end a run.

### Disturbed readings

If you know that a batch was spoiled, say because another process took the core, record it with
`sampler.record(total, is_disturbed: true)`. A `Comparison` takes the same mark.

**Only mark a reading for a cause that you saw, and never for its size.** That would hide real rare
events, which belong in the mean.

- It's never kept. It's left over, or warm-up if the warm-up goes on past it. Its value has no part in
  finding the warm-up, or in any mean, range or interval, and the groups close up over the gap.
- It doesn't count toward `min_readings` or the looks. However short it is, it doesn't grow a batch or
  start anything over.
- It's refused, and charged to the budget, like any other reading.
- In a comparison, the other reading of its pair isn't kept either. After an odd number of disturbed pairs in
  a row, the next undisturbed pair is left out too, so the kept pairs still alternate in order. Its readings
  are treated like the unmarked one of a disturbed pair, and aren't counted as disturbed. So one marked pair
  costs two.

`report.disturbed` lists the readings that you marked, counting from 0, and each of `readings()` has
`is_disturbed`. The tally's `gaps` are the ones that lie among the kept readings, or in a comparison
the pairs there that are left out. The printed report counts the marks:

    Settled at 10 ± 0.001 ms.
    126 readings: 0 warm-up, 125 kept in 125 groups of 1, 1 left over. Batch size 1. 1 reading was disturbed.

## How it decides

1. A reading is too short if it lasts under `min_ticks` ticks of the timer, or if one tick is more than a tenth
   of the goal. That makes the batch 2 to 10 times as large, and starts the run over however late it comes. It
   and all the readings before it are warm-up, and `min_readings` counts from there.
2. More warm-up is found by the marginal standard error rule (MSER), first in single readings and
   then in groups, with a margin of a half. A spike or a burst may be a rare event, so after a steady
   start it only counts as warm-up in the first twentieth of the readings.
3. The rest are merged in pairs, repeatedly, and tested for correlation and trend. The interval is
   Student's, widened for any correlation that's left and for the timer's rounding. If most readings
   are the same, or a simulation has an `event_size`, it also allows for rare events that the run may
   have missed (the rule of three).
4. It judges the readings each time that they grow by a quarter, which is a *look*. It settles after two good
   looks in a row, whether their intervals are ordinary or cover a drift.

### Rare events

Readings can't say how large an event is until one has come. So a simulation whose kept readings are
all the same has no interval, whatever their value, and goes on. If its budget ends so, the obstacle
is `:never_varied`. To let it settle, give `event_size`: 100 for a trial that counts as 100 or 0, or
0 for a true constant, which then settles at ± 0.

With `event_size`, a simulation's interval always allows for events that the run may have missed, which
is three of them at 95%. Each is taken to be `event_size` divided by the batch. When over half of the
kept readings are the same, the largest departure seen is used if that's larger, or if there's no size.

### Drift

Readings that are shifting, or still depend on each other, have no confidence interval. They get a
drift interval if all of these hold:

- The readings after the warm-up have spent at least as much of one of the budget's three limits as is left
  of it, so a real trend has had time to show. Those that are left out for a mark don't count. With no
  warm-up and no marks, that's half of the limit.
- The warm-up doesn't want more than half of the readings, as it does in a steady climb.
- There are `min_readings`, and `min_groups` groups of at least four readings each.
- The interval is within the goal. Its middle is the mean of the kept readings, and it reaches the
  farthest group's mean, plus the allowances for the timer's rounding and for missed events.

That's a good look like any other. Its estimate has `covers_drift`, and a run that settles on one
prints "Settled at 100 ± 1, which covers a drift." An unconfirmed one prints like any other
interval, so only `covers_drift` tells it apart.

### Comparisons

A run's rules apply, except for these:

- A pair is one batch of each version. The baseline goes first in the first pair, and then the order
  alternates. `min_readings`, looks and groups count pairs, and a warm-up is trimmed from both versions.
- Each version has its own batch size. A too-short reading grows its own version's batch from the next
  pair on, and its pair and all earlier ones are warm-up.
- It only settles with different batch sizes if one kept mean is more than twice the other. Otherwise the
  smaller batch grows to match at the next look, and it starts over in the same way.
- The versions share the budget, where each batch is one reading. A pair only starts if both batches fit
  the readings and repetitions that are left, and a comparison only settles with room for another.
- An absolute goal gives a difference, and the pairs' differences are judged as a run's readings are.
- A relative goal gives a ratio, and is a share of it. Unless both means are above 0, the obstacle is
  `:mean_not_positive`. A change of speed that multiplies both versions cancels out of a ratio, but not
  out of a difference. The interval comes from how far each pair is from the ratio (the delta method).
- If a version has a kept reading below 0, its mean only counts as above 0 when its own interval, at your
  confidence, is wholly above 0. That holds even if a shared change of speed is what widens the interval.
- The interval allows for both versions' timer rounding, and once for missed events. A drift interval
  holds every kept group's ratio or difference.
- Without `event_size`, a simulation never varied if either version's kept readings are all the same, or
  if each kept candidate is its baseline times the same factor, or plus the same amount. Those two hold
  with either goal, to within a part in 10^12 of the largest kept reading. Versions that share their random
  numbers can vary alike until a rare event tells them apart.

## Limits

No method can see what the readings haven't shown yet. A warm-up that hardly moves in the first two looks, a
rare spike or burst, a long tail, or a slow wobble beneath larger noise can all settle on a wrong answer. Raise
`min_readings` to some 20 times the gap between spikes, or the time that a wobble or a warm-up lasts. The
interval is also for this run alone, and another process on another day may differ by more.

These are the other known limits.

**The budget and the warm-up**
- The last batch can overrun the budget's seconds, since its time is only known afterward.
- A marked reading still spends the seconds, so a long stall can end a run, or shorten the wait for a drift
  interval.
- A warm-up of small spikes is mostly kept, a jump in the left-over readings can be ignored, and one late short
  reading throws away the run so far.

**Rare events**
- Without `event_size`, any difference between kept readings counts as variety, so a run can settle after a
  small event and before a large one, or on noise alone.
- In a comparison, any variety other than a fixed amount or a fixed factor can hide a rare loss, such as a
  factor and an amount together.
- An `event_size` that's too small gives an interval that's too narrow, so if losses come in bursts, give the
  size of a whole burst.
- A comparison can lose its allowance for missed events when the first pair is two zeros, when rounding hides
  that most differences are the same, or for a difference whose pairs mostly have one ratio.

**Drift**
- A drift interval describes this run's drift, and promises nothing about a trend that goes on.
- A drift interval has no least time to wait, so after a stall that spends nearly all of the seconds, it can come
  before a trend has had time to show. For example, some work that keeps slowing down is reported as shifting
  after a marked stall of 27 s out of 30, but gets an unconfirmed drift interval after one of 29 s.
- The rounding of floats can pass for a drift or a warm-up, or for a shifting ratio when there are few pairs.
- Steady readings that miss the goal are sometimes said to depend on each other.

**Comparisons**
- Two compiled copies of the same code can really differ, by 1% in one trial, so a difference that small may not
  be your change's doing.
- Unmarked work that keeps step with the order of the pairs can give a false verdict.
- With different batch sizes, a batch's fixed cost, such as reading the clock, still moves the result.
- A change of speed only cancels if it's slow beside a pair. A steep one, on a machine that also favors one
  place in the pair, moves the ratio a little, and with no noise at all that can be reported as shifting.
- In a simulation with stretches of readings that aren't above 0, a steady fall in both versions can look like a
  warm-up that never ends.
- With a loose goal and a noisy baseline, a ratio's interval misses too often, on the low side.
- One version's noise can hide the other's long tail.
- A slow wobble that both versions share can pass for a mean above 0, unless `min_readings` outlasts it.
- A comparison blames short batches if its lone reading since they grew was marked.

## What's proved

The counting, the budget and the conditions for settling are proved, so they hold for every input. The proofs
don't show that an estimate is right, or that its interval is wide enough. That's only tested, as the next
section says.

For every run and every comparison, whatever its options and readings:

- The report counts each reading exactly once, as warm-up, kept or left over, and the warm-up is your
  first readings. Its repetitions and seconds are the totals of what you recorded.
- It only says settled with at least `min_groups` groups, and an interval within the goal.
- It only says settled after more than `min_readings` readings (or pairs) since it last started over, not
  counting those left out for a mark. Some may be trimmed as warm-up, and less than a group is left over.
- It never says settled once any part of the budget has run out.
- It never asks for more readings or repetitions than the budget has, or for a batch once the seconds
  are spent.
- Every kept reading has the report's batch size for its version. With a timer it lasted at least
  `min_ticks`, and one tick was at most a tenth of the goal.
- A reading that you marked is never kept, and the report lists exactly those that you marked.
- A marked reading's total can only affect how the other readings are judged through the seconds that
  it spends. With a timer those can change the answer, as "Limits" says. That the total is in none of the
  report's means is only tested.
- An estimate with `covers_drift` only comes once the readings after the warm-up, but for those left out for
  a mark, have spent as much of one limit as is left.
- Such an estimate comes from groups of at least four. It holds every kept group's mean, ratio or
  difference. That's checked on every call, and an interval that fails the check isn't given.
- `record` refuses exactly the numbers that aren't finite, negative times, and readings after the end.
  A refusal changes nothing.
- `new` and `record` never panic, unless memory runs out.

For a run:

- An interval that's too wide or unconfirmed also has `min_groups` groups, and at least `min_readings`
  readings, counted as above.
- Without `event_size`, a simulation only gets an interval, settled or not, if its kept readings differ.
  Any difference will do, even one that's only the rounding of floats.
- A marked reading grows no batch, starts nothing over, and doesn't count toward the looks.
- It only gives up if the next batch doesn't fit the budget, and it names the first limit that's in
  the way: readings, then repetitions, then seconds. A batch that has to grow would be 2 to 10 times
  as large. The choice of that factor is only tested, and so is that a grown batch is only asked for if
  it's expected to fit the seconds.
- Student's t is only ever worked out for the confidence that you asked for.

For a comparison:

- The versions are asked for in the alternating order. A pair only starts if both batches fit the readings
  and repetitions that are left, and it only settles with room for another pair.
- A pair's two readings are warm-up, kept or left over together, so one mark keeps both out. A lone
  reading is left over, and only comes when the seconds ran out.
- The kept pairs alternate in order, whatever you mark. The pair after an odd number of disturbed ones in a
  row is never kept.
- A marked reading doesn't grow its batch. That's proved for the second reading of a pair, and only
  tested for the first.
- It only settles with different batch sizes if one of the report's kept means is more than twice the
  other. That the smaller batch otherwise grows to match is only tested.
- There's a verdict exactly when it settled. The candidate is only lower or higher if the whole interval
  is strictly on that side of 1 for a relative goal, or of 0 for an absolute one.
- It only gives up if the next pair doesn't fit, or its batches still had to grow. Which limit it
  names, and whether grown batches would have fit, are only tested.
- Without `event_size`, a simulation only gets an interval if each version's kept readings differ, and the
  versions differ by more than a fixed amount, and by more than a fixed factor. That's to within a part in
  10^12 of the largest kept reading. That rounding never lets a fixed one through is only tested.

`measure` and `compare` use your options unchanged, and record one unmarked total for each batch that's
asked for. If they say settled, that's with your minimum groups, within your goal and inside your budget,
of which only a timer spends the seconds. They end, and don't panic, as long as that's true of your
functions. It's only tested that they call the right function, pass its batch size and its total along
unchanged, and return the report unchanged.

## What's only tested

The statistics are only tested: where the warm-up ends, that the estimate is the mean of the kept
readings and `rough_mean` that of the undisturbed ones after the warm-up, how wide the interval is, that
steady readings do settle, and whether a report says that they kept shifting or names an obstacle. So is
that a drift interval waits for the warm-up to end, is given whenever it's due, and is marked with
`covers_drift`. So is the wording of reports, and that printing one causes no panic. The options' ranges
are checked at run time, and one that's out of range is a panic.

tests/gaps.tests checks that drawn runs and comparisons come to the same outcome, rough figure and kept
means, with or without disturbed readings among them.

tests/coverage.tests counts how often the 95% interval holds a known mean, in 1,000 runs of each:

| Readings | Held the mean |
|-|-|
| Independent, normal or exponential | 96% to 97% |
| Correlated by 0.5 or 0.9 with the one before | 93% to 96% |
| After a gradual or a sudden warm-up that's far larger than the noise | 97% |
| After one of 0.6 to 10 times the noise, with `min_readings: 2000` | 92% to 98% of 200 runs |
| Waits for a server that's 50% busy | 94% |
| A rare 1 among zeros, or a rare 0 among ones or hundreds | 96% or more |
| Noise, and a loss of 1,000 once in 500 whose size is given | 95% or more of 200 runs |
| With a large spike in 1 of 50 | 85%, or 97% with `min_readings: 1000` |
| With a long tail (lognormal), and a goal of 50% | 86%, or 95% with `min_readings: 5000` |
| Waits for a server that's 80% busy, and a goal of 30% | 83%, or 90% with `min_readings: 5000` |
| With 5% noise over a 1% wobble that's correlated by 0.995 | 63%, or 95% of 200 runs with `min_readings: 5000` |
| Losses that come in a burst every 200 | 76% (50% if `event_size` is one loss), or 93% with `min_readings: 5000` |
| After a warm-up as large as the noise, which fades over 500 | 4%, or 95% with `min_readings: 5000` |

The last six rows fall short with the default `min_readings`, which is the limit of rule 7 in NOTES.md.
A 99% interval held the mean in 98% to 99% of runs, on normal readings and ones correlated by 0.5.

With a budget of 2,000 readings, a drift interval held the true mean in all of the runs that settled
on a wobble that lasts about 100 readings. For one of 1,000 that was 85%, and for one of 10,000, 76%.

A comparison's statistics are only tested too: that its estimate is the ratio or difference of the kept
means, how wide the interval is, that a ratio needs means above 0, and that a change of speed cancels. A
ratio or a difference held the truth in at least 92% of 400 comparisons, for each of five pairs of the
processes above. For a busy server against wide noise, which hides its long tail, a difference held the
truth in 83%, or at least 92% with `min_readings: 5000`.

In tests/signs.tests, two versions share noise that's 20 times a true mean below 0. At most 2.5% of 1,000
comparisons gave the opposite verdict, and at most 5% of 200 gave any if the noise was correlated by up to
0.9.

tests/speed.tests has a machine whose speed waves, climbs, falls or jumps, with 1% noise, and which runs
the second batch of each pair 5% faster. Each time, a candidate that's 3% slower was called slower in at
least 95% of 200 comparisons, and the interval held 1.03 in at least 90%. Those two counts also hold for
the wave, the climb and the fall when 1% or 10% of the batches stall at random, and are marked.
