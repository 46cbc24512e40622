# Notes

## Open questions
- **Should runs be longer by default, to keep rule 7 more often?** It isn't met when a run settles
  before a slow wobble, a slow warm-up or a rare reading has shown itself. With the defaults, a 95%
  interval holds the mean 85% of the time with rare spikes, 63% with a hidden wobble, 50% with rare
  bursts, and 4% after a faint, slow warm-up (README.md has the table). Those runs look just like steady
  ones, so only more readings help. A `min_readings` of 5,000 brings each case to 90% or more, but makes
  the shortest run 50 times as long, and a slower wobble would still beat it. So the default stays at
  100, and README.md says when to raise it.
- **Should `measure` hold a simulation to the budget's seconds?** It doesn't, so one that runs for an
  hour can settle under a budget of 30 seconds. Reading the clock would mend that, but every user would
  have to grant it, and a seeded simulation would no longer always give the same report.
- **What if the reading that uses up the budget is also the one that meets the goal?** SPEC.md says
  that running out of budget is never reported as settled, and that's taken literally. The run ends
  as out of budget, and the report still has the estimate, marked as unconfirmed.
- **When have the readings "kept shifting"?** Any shift might be a long warm-up, so a run never
  gives up early. It says that they kept shifting if they clearly still are when the budget ends. That
  includes a shift that's far smaller than the goal, so a real benchmark on a busy machine often
  doesn't settle. The alternative is to settle once every group's mean is within the goal.
- **Should a simulation's readings that are all 0, or all 1, settle at ± 0?** They may be a trial whose
  other outcome hasn't come yet, so rule 7 says no. They're taken for one, which is the safer guess: a
  goal of 0.005 takes 757 readings. The cost is that they never meet a goal below about 3 / repetitions,
  whatever the unit. Any other constant settles at ± 0, even a rate that's given as 100 percent.

## Rules that must always hold
1. Every reading that I report is counted exactly once, as warm-up, kept or left over.
2. Warm-up is always my first readings, with no gaps.
3. I'm only told "settled" with at least my minimum number of groups, and an interval within my goal.
4. Running out of budget is never reported as settled.
5. I'm never asked for more readings or repetitions than my budget allows, or for a batch once my
   time is spent.
6. A reading that's too short for my timer never gets into the estimate.
7. The interval holds the true mean about as often as its confidence says, even if my readings
   start cold or depend on each other. Today that needs `min_readings` to outlast any slow wobble,
   rare spike, long tail or slow warm-up (see the first open question).

## Other rules
- Left-over readings are the newest ones, which didn't fill a group. With too few readings to make
  the minimum number of groups, all that follow the warm-up are left over. A jump that only shows in
  left-over readings doesn't stop a run from settling.
- A too-short reading starts the run over however late it comes, and `min_readings` counts from there.
- A batch also grows until one tick of the timer is at most a tenth of the goal.
- A run ends at once if the next batch won't fit in the repetitions that are left, or if a grown
  batch is expected to outlast the seconds that are left. The last batch may still overrun them.
- A run doesn't settle while the warm-up would take more than half of the readings at its batch size.
- Readings that move together never settle, even if they move by less than the goal.
- A `min_groups` above 20 doesn't change whether readings count as shifting. They must also look
  independent when merged down to about 20 groups.
- A mean of exactly 0 never meets a relative goal. A simulation's readings that are all 0 or all 1
  meet a goal once three missed events of 1 each would be within it (at 95%).
- A simulation's readings may be negative.
- If several limits are reached together, the report names readings first, and then repetitions.
