# Notes

## Open questions
- **Should a drift interval wait for some least time?** It only waits for as much as is left of a limit. So
  after a stall that spends nearly all of the seconds, it can still come before a trend has had time to show.

## Rules that must always hold
1. Every reading that I report is counted exactly once, as warm-up, kept or left over.
2. Warm-up is always my first readings, with no gaps.
3. I'm only told "settled" with at least my minimum number of groups, and an interval within my goal.
4. Running out of budget is never reported as settled.
5. I'm never asked for more readings or repetitions than my budget allows, or for a batch once my
   time is spent.
6. A reading that's too short for my timer never gets into the estimate.
7. The interval holds the true mean about as often as its confidence says, even if my readings
   start cold or depend on each other. Today that needs `min_readings` to outlast any slow wobble,
   rare spike, long tail or slow warm-up.
8. A simulation whose kept readings are all the same never settles unless I gave an event's size. In
   a comparison, that goes for either version's kept readings.
9. A drift interval holds the mean of every kept group, or in a comparison its ratio or difference.
10. A pair is never split: its two readings are warm-up, kept or left over together.
11. A candidate is only called lower or higher when the comparison has settled, with its whole
    interval on that side.
12. The two versions together are never asked for more than my budget allows.
13. A change of speed that multiplies both versions alike doesn't bias a ratio, or keep it from settling.
    Today that needs the change to be slow beside a pair. In a simulation with stretches of readings
    that aren't above 0, a steady fall in both versions can also look like a warm-up that never ends.
    If a kept reading is below 0, the change can also widen that version's own interval until it holds 0.
14. A reading that I marked as disturbed is never kept, and its value never moves an estimate. Its time
    is still charged to the budget.
15. Without an event size, a simulation whose versions differ only by a fixed amount or factor never
    settles. That's to within a part in 10^12 of the largest kept reading, and with either goal.
16. A comparison only settles with different batch sizes if one kept mean is more than twice the other.
17. A comparison's kept pairs alternate in order, whatever I mark.
18. A drift interval only comes once the readings that count toward it have spent as much of one limit as
    is left. Those are the ones after the warm-up that aren't left out for a mark.

## Other rules
- The default minimum is 100 readings, though a run that short can miss what rule 7's limit names.
- `measure` reads no clock, so a simulation can settle however long it has taken.
- The reading that uses up the budget never settles. If it meets the goal, that's unconfirmed.
- "Kept shifting" is only said when the budget ends, since any shift might be a long warm-up. It ends
  with the rough mean, in the same digits as its range.
- Left-over readings are the disturbed ones after the warm-up, and the newest ones, which didn't fill a
  group. With too few readings to make the minimum number of groups, all that follow the warm-up are
  left over. A jump that only shows in left-over readings may not stop a run from settling.
- A too-short reading starts the run over however late it comes, unless it's disturbed, and
  `min_readings` counts from there.
- A batch also grows until one tick of the timer is at most a tenth of the goal.
- A run ends at once if the next batch won't fit in the repetitions that are left, or if a grown
  batch is expected to outlast the seconds that are left.
- A run doesn't settle while the warm-up would take more than half of the undisturbed readings at its
  batch size.
- If readings move and get no drift interval, the report says that they kept shifting or depended on
  each other, and never that the interval was too wide.
- An unconfirmed drift interval prints like any other, so only `covers_drift` tells it apart.
- A `min_groups` above 20 doesn't change whether readings count as shifting. They must also look
  independent when merged down to about 20 groups.
- A mean of exactly 0 never meets a relative goal.
- "The readings never varied" only takes the place of an interval, so every other obstacle comes first.
- A simulation's readings may be negative.
- If several limits are reached together, the report names readings first, and then repetitions.

### Disturbed readings
- A disturbed reading is warm-up if a later reading is, since the warm-up has no gaps. Otherwise it's left
  over, even if it's the very first. The report counts it as disturbed either way.
- If every reading since the batch grew was disturbed, there were too few readings, and not too short ones.
- A disturbed reading can be the earlier of the two that give a version's rate of extra seconds.
- One disturbed reading takes its whole pair out of every mean, and out of `min_readings` and the looks.
  Only the reading that was marked is counted as disturbed.
- If the other reading of that pair is unmarked and too short, it still grows its own batch and starts the
  comparison over. The disturbed one adds nothing to the time that the next pair is expected to take.
- A row of disturbed pairs is counted through a fresh start, so the first pair at a new batch size can be
  left out for a mark that came before it.

### Comparisons
- If the seconds run out in mid-pair, the lone reading is left over, even if it was too short. It's in
  none of the report's means.
- When a batch has to grow, the comparison ends at once if the whole next pair is expected to outlast
  the seconds that are left.
- Batch sizes are only matched at a look that keeps some pairs. If the matched pair doesn't fit the budget,
  every pair is warm-up, and the report says that the batches were still too short.
- A ratio's groups don't count as moving if they all agree to within the timers' rounding, or a part in
  10^12. A ratio's interval is at least that part wide, unless it's exactly 0.
- A change of speed in both versions may be trimmed as warm-up, but doesn't have to be. So only their
  ratio is free of it, and each kept mean isn't.
- "A ratio needs means above 0" comes before every obstacle but too short and too few readings. It's
  also said if the ratio is too large or too small for a float.
- A version's own interval, which decides its sign, is the one that a run would put around its kept
  readings, with the allowance for missed events. If they don't look independent, it's the widest that any
  size of group gives, widened for their correlation.
- A group whose baseline's mean isn't above 0 has no ratio. It rules out a drift interval, and isn't in
  the range of "kept shifting".
- A ratio allows for a missed event in whichever version would move it more. Departures count if over
  half of the kept pairs have the same difference, or the same ratio.
- The fixed factor of rule 15 may be negative or 0. So a candidate that's always within a part in 10^12 of
  nothing, beside its baseline, never varied.
- Without `event_size`, a simulation's differences that agree to within rule 15's part don't count as moving,
  and nor do its ratios. A fixed factor's differences can really move, and so can a fixed amount's ratios.
- A difference that's too large for a float never settles.
