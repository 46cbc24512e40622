# Notes

## Rules that must always hold
The exceptions below are known, and README.md lists them under "Limits".

1. Every reading that I report is counted exactly once, as warm-up, kept or left over.
2. Warm-up is always my first readings, with no gaps.
3. I'm only told "settled" with at least my minimum number of groups, and an interval within my goal.
4. Running out of budget is never reported as settled. If the reading that uses it up meets the goal,
   that's unconfirmed.
5. I'm never asked for more readings or repetitions than my budget allows, or for a batch once my
   time is spent. In a comparison, that goes for the two versions together.
6. A reading that's too short for my timer never gets into the estimate.
7. The interval holds the true mean about as often as its confidence says, even if my readings
   start cold or depend on each other. Today that needs `min_readings` to outlast any slow wobble,
   rare spike, long tail or slow warm-up. The other exceptions are a lost allowance for missed events,
   a rare loss that other variety hides, a ratio with a loose goal and a noisy baseline, a warm-up of
   small spikes, and a jump in the left-over readings.
8. Unless I gave an event's size, a simulation that never varied never settles. That means that its kept
   readings are all the same. In a comparison, it means that either version's are, or that the versions
   differ only by a fixed amount or factor. Those two hold with either goal, to within a part in 10^12 of
   the largest kept reading.
9. A drift interval holds the mean of every kept group, or in a comparison its ratio or difference. It only
   comes once the readings after the warm-up, but for those left out for a mark, have spent as much of one
   limit as is left.
10. A pair is never split: its two readings are warm-up, kept or left over together.
11. A candidate is only called lower or higher when the comparison has settled, with its whole
    interval on that side.
12. A change of speed that multiplies both versions alike doesn't bias a ratio, or keep it from settling.
    Today that needs the change to be slow beside a pair. In a simulation with stretches of readings
    that aren't above 0, a steady fall in both versions can also look like a warm-up that never ends.
    If a kept reading is below 0, the change can also widen that version's own interval until it holds 0.
13. A reading that I marked as disturbed is never kept, and its value never moves an estimate. Its time
    is still charged to the budget.
14. A comparison only settles with different batch sizes if one kept mean is more than twice the other.
15. A comparison's kept pairs alternate in order, whatever I mark.

## Other rules
- "Kept shifting" is only said when the budget ends, since any shift might be a long warm-up. It ends
  with the rough mean, in the same digits as its range.
- Left-over readings are those after the warm-up that are left out for a mark, and the newest ones, which
  didn't fill a group. With too few readings to make the minimum number of groups, all that follow the
  warm-up are left over.
- If the next batch or pair doesn't fit the budget, the run or comparison ends at once, and doesn't try a
  smaller one.
- A run doesn't settle while the warm-up would take more than half of the usable readings at its
  batch size. Those are the ones that aren't left out for a mark.
- If readings move and get no drift interval, the report says that they kept shifting or depended on
  each other, and never that the interval was too wide.
- A `min_groups` above 20 doesn't change whether readings count as shifting. They must also look
  independent when merged down to about 20 groups. The exception is a ratio with few pairs, below.
- A mean of exactly 0 never meets a relative goal.
- "The readings never varied" only takes the place of an interval, so every other obstacle comes first.

### Disturbed readings
- If every reading since the batch grew was disturbed, there were too few readings, and not too short ones.
  The exception is a comparison that has only had a lone reading since then, which blames short batches.
- A disturbed reading can be the earlier of the two that give a version's rate of extra seconds.
- A pair that's left out for a mark is in none of the means, and doesn't count toward the looks. But an
  unmarked reading in it that's too short still grows its own batch and starts the comparison over. A
  disturbed one adds nothing to the time that the next pair is expected to take.
- A row of disturbed pairs is counted through a fresh start, so the first pair at a new batch size can be
  left out for a mark that came before it.

### Comparisons
- If the seconds run out in mid-pair, the lone reading is left over even if it was too short. It's in
  none of the report's means.
- Batch sizes are only matched at a look that keeps some pairs. If the matched pair doesn't fit the budget,
  every pair is warm-up, and the report says that the batches were still too short.
- A ratio's groups don't count as moving if they all agree to within the timers' rounding, or a part in
  10^12. The exception is when there are under four pairs for each of `min_groups`. A ratio's interval is
  at least that part wide, unless it's exactly 0.
- A change of speed in both versions may be trimmed as warm-up, but doesn't have to be. So only their
  ratio is free of it, and each kept mean isn't.
- "A ratio needs means above 0" comes before every obstacle but too short and too few readings. It's
  also said if the ratio is too large or too small for a float.
- A version's own interval, which decides its sign, is the one that a run would put around its kept
  readings, with the allowance for missed events. If they don't look independent, it's the widest that any
  size of group gives, widened for their correlation.
- A group whose baseline's mean isn't above 0 has no ratio. It rules out a drift interval, and isn't in
  the range of "kept shifting".
- A ratio allows for a missed event in whichever version would move it more. Departures count if over
  half of the kept pairs have the same difference, or the same ratio. The exceptions are when the first
  pair is two zeros, and when rounding hides that the differences are the same.
- The fixed factor of rule 8 may be negative or 0. So a candidate that's always within a part in 10^12 of
  nothing, beside its baseline, never varied.
- Without `event_size`, a simulation's differences that agree to within rule 8's part don't count as moving,
  and nor do its ratios. A fixed factor's differences can really move, and so can a fixed amount's ratios.
- A difference that's too large for a float never settles.
