# Reviews

## 2027-01-09, at 0526005

I drove the package from callers that I didn't commit, and built the demo and README.md's two examples.
I counted how often intervals hold a known mean, ratio or difference, for independent, correlated,
periodic, two-valued and spiky readings, many shapes of warm-up, and machines whose speed jumps, climbs
or wanders. I also tried marks, fixed amounts and factors with batches of up to 100,000, zeros, readings
from 1e-320 to 1.7e308, and a million readings, which took under 0.3 s. Nothing panicked, and apart from
what follows, the intervals held about as often as README.md says.

Below, options are the defaults except as stated, and a timer has a resolution of 1 µs. Readings are
numbered from 0 as n, and pairs as p.

### Bugs, worst first

**1. One pair of zeros can cost a ratio its allowance for missed events.**
- Input: a simulation with a relative goal of 0.05. The baseline gives 1 + (p mod 4), and the candidate
  half of that, plus 3 in pair 70. But in pair 0 both give 0, as a queue's first customer would.
- Right answer: 123 of the first 125 pairs have a ratio of exactly 0.5, so by NOTES.md the departure counts.
  The interval there is about 0.51 ± 0.049, which is wider than the goal. If the zeros are in pair 4
  instead, which only swaps two pairs, it does go on, and settles after 309 pairs.
- What it did: "Settled at a ratio of 0.51 ± 0.02", after 125 pairs.
- With baselines drawn from the whole numbers 1 to 4, the loss of 3 at a chance of 3%, and a goal of 0.2,
  the interval missed the true ratio in 170 of 2,000 comparisons that began with (0, 0). It missed in 8
  of those that began with (1, 0.5).

**2. A ratio that never moves is reported as shifting, if there are under four pairs for each of `min_groups`.**
- Input: a timer. The baseline takes 0.25 × (1 + p / 50) s, and the candidate 0.8 times that.
- Right answer: too few readings to judge, as it says with 0.2 s or 0.3 s. NOTES.md says that groups don't
  count as moving if they agree to within the timers' rounding, or a part in 10^12.
- What it did: "the readings kept shifting, between ratios of 0.7999999999999999 and 0.8000000000000002",
  after 46 pairs. That sends the user to look for a change that isn't there.
- NOTES.md also says that a `min_groups` above 20 doesn't change what counts as shifting. With a baseline of
  0.01 × (1 + p / 100) s, `min_readings: 350` and a budget of 700 readings, 20 groups give 0.8 ± 0.000067,
  unconfirmed, and 100 groups give "kept shifting". I only saw this bug on readings with no noise.

**3. A comparison blames short batches when its only reading since they grew was marked.**
- Input: a timer. Both readings of pair 0 take 0.5 ms, so the batches grow to 4. The next takes 30 s, and is
  marked.
- Right answer: too few readings. NOTES.md says so "if every reading since the batch grew was disturbed",
  and a single run says so, as does a comparison with two marked readings of 15 s.
- What it did: "The batches were still too short for the timer and the goal."

### Known gaps that could hurt a user, for the owner to decide

1. **A marked stall can make a real trend settle** (the open question in NOTES.md). Work takes
   10 × (1 + (n / 1500)²) ms, and reading 50 is marked. If that one took 1 s, the run "kept shifting,
   between 10 ms and 24.8 ms". If it took 15 s, it "Settled at 10.023 ± 0.045 ms, which covers a drift",
   after 1.25 s of real work. So a marked value does change the answer. I'd leave marked readings out of
   the half that a drift waits for.
2. **The ticket's wrong answer about a rare loss is still there in two close forms.** Take case 8, with a
   budget of 20,000 readings. If the candidate is 1.1 times the cost plus 0.3, the true difference is -0.7,
   but 147 of 200 comparisons said that it's higher. If one `measure` is given case 8's own differences,
   (cost + 0.3) - (cost + loss), rounding counts as variety, and 147 of 200 settled on an interval that
   missed -1.7.
3. **Rounding hides departures,** since over half of the differences must be exactly the same. Take case 8
   with `first_batch: 10`, a goal of 10, a budget of 20,000 readings and a loss at a chance of 0.3%. The
   interval missed in 194 of 2,000. With an amount of 0.25 and costs that add up exactly, it missed in 3.
4. **Marks on pairs of one order give a false verdict.** Both versions take 10 ms with 0.1% noise, and the
   second of a pair runs 5% faster. Marking every 20th reading gave 1.0058 ± 0.0043, and every 4th gave
   1.05264 ± 0.00052, both with "The candidate is slower." Unmarked work that keeps step with the order
   does it too: equal versions where every 4th batch takes 10% longer gave 1.05 ± 0.00021.
5. **A jump in the left-over readings is ignored.** A simulation gives 10 + (n mod 10), and 1,000 from
   reading 1,840 on. It "Settled at 14.496 ± 0.049", though its last ten readings were all 1,000.
6. **One short reading can throw a run away.** Work of 100 ms settles after 125 readings. If reading 120
   takes 0 s, the batch grows to 10, and the seconds run out with too few readings.
7. **A shared fall with zeros never settles** (rule 13). Each reading is 0 with a chance of 30%, and otherwise
   1 / (1 + n / 200) with 10% noise, times 0.8 for the candidate. After 10,000 pairs, "The warm-up took more
   than half of the readings."
