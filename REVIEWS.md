# Reviews

## 2027-01-09, at 0526005

I drove the package from callers that I didn't commit, and built the demo and README.md's two examples.
I counted how often intervals hold a known mean, ratio or difference, for independent, correlated,
periodic, two-valued and spiky readings, many shapes of warm-up, and machines whose speed jumps, climbs
or wanders. I also tried marks, fixed amounts and factors with batches of up to 100,000, zeros, readings
from 1e-320 to 1.7e308, and a million readings, which took under 0.3 s. Nothing panicked, and apart from
what follows, the intervals held about as often as README.md says.

Below, options are the defaults except as stated, and a timer has a resolution of 1 µs. Readings are
numbered from 0 as n, and pairs as p.

### Bugs, worst first

**1. One pair of zeros can cost a ratio its allowance for missed events.**
- Input: a simulation with a relative goal of 0.05. The baseline gives 1 + (p mod 4), and the candidate
  half of that, plus 3 in pair 70. But in pair 0 both give 0, as a queue's first customer would.
- Right answer: 123 of the first 125 pairs have a ratio of exactly 0.5, so by NOTES.md the departure counts.
  The interval there is about 0.51 ± 0.049, which is wider than the goal. If the zeros are in pair 4
  instead, which only swaps two pairs, it does go on, and settles after 309 pairs.
- What it did: "Settled at a ratio of 0.51 ± 0.02", after 125 pairs.
- With baselines drawn from the whole numbers 1 to 4, the loss of 3 at a chance of 3%, and a goal of 0.2,
  the interval missed the true ratio in 170 of 2,000 comparisons that began with (0, 0). It missed in 8
  of those that began with (1, 0.5).

**2. A ratio that never moves is reported as shifting, if there are under four pairs for each of `min_groups`.**
- Input: a timer. The baseline takes 0.25 × (1 + p / 50) s, and the candidate 0.8 times that.
- Right answer: too few readings to judge, as it says with 0.2 s or 0.3 s. NOTES.md says that groups don't
  count as moving if they agree to within the timers' rounding, or a part in 10^12.
- What it did: "the readings kept shifting, between ratios of 0.7999999999999999 and 0.8000000000000002",
  after 46 pairs. That sends the user to look for a change that isn't there.
- NOTES.md also says that a `min_groups` above 20 doesn't change what counts as shifting. With a baseline of
  0.01 × (1 + p / 100) s, `min_readings: 350` and a budget of 700 readings, 20 groups give 0.8 ± 0.000067,
  unconfirmed, and 100 groups give "kept shifting". I only saw this bug on readings with no noise.

**3. A comparison blames short batches when its only reading since they grew was marked.**
- Input: a timer. Both readings of pair 0 take 0.5 ms, so the batches grow to 4. The next takes 30 s, and is
  marked.
- Right answer: too few readings. NOTES.md says so "if every reading since the batch grew was disturbed",
  and a single run says so, as does a comparison with two marked readings of 15 s.
- What it did: "The batches were still too short for the timer and the goal."

### Known gaps that could hurt a user, for the owner to decide

1. **A marked stall can make a real trend settle** (the open question in NOTES.md). Work takes
   10 × (1 + (n / 1500)²) ms, and reading 50 is marked. If that one took 1 s, the run "kept shifting,
   between 10 ms and 24.8 ms". If it took 15 s, it "Settled at 10.023 ± 0.045 ms, which covers a drift",
   after 1.25 s of real work. So a marked value does change the answer. I'd leave marked readings out of
   the half that a drift waits for.
2. **The ticket's wrong answer about a rare loss is still there in two close forms.** Take case 8, with a
   budget of 20,000 readings. If the candidate is 1.1 times the cost plus 0.3, the true difference is -0.7,
   but 147 of 200 comparisons said that it's higher. If one `measure` is given case 8's own differences,
   (cost + 0.3) - (cost + loss), rounding counts as variety, and 147 of 200 settled on an interval that
   missed -1.7.
3. **Rounding hides departures,** since over half of the differences must be exactly the same. Take case 8
   with `first_batch: 10`, a goal of 10, a budget of 20,000 readings and a loss at a chance of 0.3%. The
   interval missed in 194 of 2,000. With an amount of 0.25 and costs that add up exactly, it missed in 3.
4. **Marks on pairs of one order give a false verdict.** Both versions take 10 ms with 0.1% noise, and the
   second of a pair runs 5% faster. Marking every 20th reading gave 1.0058 ± 0.0043, and every 4th gave
   1.05264 ± 0.00052, both with "The candidate is slower." Unmarked work that keeps step with the order
   does it too: equal versions where every 4th batch takes 10% longer gave 1.05 ± 0.00021.
5. **A jump in the left-over readings is ignored.** A simulation gives 10 + (n mod 10), and 1,000 from
   reading 1,840 on. It "Settled at 14.496 ± 0.049", though its last ten readings were all 1,000.
6. **One short reading can throw a run away.** Work of 100 ms settles after 125 readings. If reading 120
   takes 0 s, the batch grows to 10, and the seconds run out with too few readings.
7. **A shared fall with zeros never settles** (rule 13). Each reading is 0 with a chance of 30%, and otherwise
   1 / (1 + n / 200) with 10% noise, times 0.8 for the candidate. After 10,000 pairs, "The warm-up took more
   than half of the readings."

## 2027-01-09, at 04a3bc2

A second review of the same code, which looked where the first didn't. From a caller that I didn't commit,
I compared one function with itself on the real clock, and tried ratios of noisy means near 0, swapped
versions, ratios of rare events, loose goals, `extra_seconds` while batches grow, and times that are taken
from a running clock. Intervals held about as often as they should for confidences from 0.5 to 0.999 and
`min_groups` from 10 to 200. A million readings were quick in a caller's own tests too. Nothing panicked.

Options and numbering are as above, and N(m, s) is a normal draw with mean m and standard deviation s.

### Bugs, worst first

**1. A function is called faster or slower than itself, when the two batch sizes differ.**
- Input: `:timer(1e-9)`, and each batch of either version takes 30 ns, to read the clock, plus 10 ns for each
  repetition. Reading 0 is cold, and takes 200 ns more.
- Right answer: an interval that holds 1, since the versions are the same and the cold reading is warm-up.
  Without those 200 ns, it says "1 ± 0.0019. No difference shows."
- What it did: "Settled at a ratio of 1.0187 ± 0.0014. The candidate is slower.", with batch sizes 270 and 100.
  With a 1 µs timer, 30 µs for each batch, 10 µs for each repetition and 300 µs of cold, it gave 1.0173 ± 0.0014.
- It happens on the real clock. I gave both versions the same call of one function, a binary search timed as
  in README.md, with `:timer(1e-9)` and a budget of 0.2 s. Of 279 comparisons that ended with different batch
  sizes, 104 said faster or slower, such as 0.9787 ± 0.0066. Of 721 with the same size, 11 did. It varies by
  process: five rounds of 200 had 33, 33, 34, 12 and 3 such verdicts. README.md's warning about two compiled
  copies doesn't cover it, as there's only one.

**2. A ratio can give the opposite verdict, when the readings don't yet show that the means are above 0.**
- Input: a simulation of profit with shared random numbers, a relative goal of 0.05 and a budget of 20,000
  readings. The baseline gives b = N(-5, 100), and the candidate 1.5 × b + N(0, 0.1).
- Right answer: the true means are -5 and -7.5, so the candidate is lower, and a ratio needs means above 0.
  At 95%, "higher" should come in about 25 of 1,000 at most. With an absolute goal of 10, it came in 9.
- What it did: 289 of 1,000 comparisons said that it's higher, such as "Settled at a ratio of 1.4994 ± 0.0025.
  The candidate is higher." That one's kept means were 4.2 and 6.3 after 484 pairs, each within about one
  standard error of 0. With `min_readings: 1000`, 16 did.

**3. With a loose goal and a noisy baseline, a ratio's interval misses too often, and on one side.**
- Input: a simulation with a relative goal of 0.5. The baseline gives N(1, 10), and the candidate N(1, 0.1).
- Right answer: the means are equal, so about 50 of 1,000 intervals should miss 1 (rule 7). The readings are
  independent and normal, so none of that rule's limits applies. With the versions swapped, 59 missed.
- What it did: 117 said that the candidate is lower, and 1 that it's higher. With a goal of 0.2, 0.3 or 0.9,
  "lower" came in 49, 75 or 173, and "higher" in 6 at most.

**4. A batch grows to one that can't fit the seconds, if the time is given as `extra_seconds`.**
- Input: a `Sampler` with a timer. Each repetition takes 9 ns, and has 2.5 ms of setup that's given as
  `extra_seconds`. The batch of 10,000 takes 25 s, which leaves 2.2 s of the budget.
- Right answer: it ends there. NOTES.md says so "if a grown batch is expected to outlast the seconds that are
  left". It lets the last batch overrun, but here even a batch of the same size was known not to fit.
- What it did: it asked for 100,000, and ended after 278 s of a budget of 30, with batches still too short.

**5. A run takes the rounding of floats for a drift or a warm-up, though it's far below one tick of the timer.**
- Input: a timer, and a test's fake clock that starts at 0. Each batch adds 0.053 s to the clock, and its reading
  is the clock after minus the clock before. The readings agree to within 1e-14 s.
- Right answer: 53 ± 0.001 ms after 125 readings, as it says when it's given 0.053 each time.
- What it did: "Not settled: the budget of seconds ran out", with 225 of 567 readings as warm-up. Of the whole
  milliseconds from 2 to 230, 25 didn't settle, and 126 spent half of the budget and said "which covers a drift".
- A difference with `event_size: 0` does it too. The baseline was the wait for a server that's 80% busy, and the
  candidate that plus 0.3, with a goal of 0.5 and a budget of 4,000 readings. 113 of 200 covered a drift.

### Known gaps that could hurt a user, for the owner to decide

1. **A slow first reading can make a real trend settle, with no mark.** Take the first review's gap 1, but let
   reading 0 take 16 s, as loading data might. It's trimmed as warm-up, and the run "Settled at 10.023 ± 0.045 ms,
   which covers a drift". Without it, the run kept shifting, up to 25.8 ms. So leaving only marked readings out
   of the half that a drift waits for wouldn't be enough.
2. **Steady readings that miss the goal are often said to depend on each other.** Independent readings of N(10, 1),
   with a goal of 0.0001 and budgets from 100 to 10,000 readings, ended so in 11% to 15% of runs. Those reports
   have no interval, so they don't show how far off the goal was.
3. **A difference has no allowance for missed events if most pairs have the same ratio,** though a ratio has one
   if most have the same difference. The baseline is a whole number from 5 to 15, and the candidate half of that,
   plus 100 at a chance of 1%. With a goal of 0.5 and a budget of 20,000 readings, 50 of 491 settled intervals
   missed. With the baseline minus 5 in place of its half, 10 of 475 did.
4. **A warm-up that's made of small spikes is mostly kept.** Work takes 10 ms with 0.3% noise, and every 10th of
   the first 80 readings takes 10% longer. In 417 of 500 runs, the whole interval was above 10 ms. With spikes of
   50%, that was so in 2.
