// Decides how many repetitions of a benchmark or a simulation to run, and when to stop.
//
//     report = settle.measure(settle.Options { source: :timer(1e-6) }, count => seconds_for(count))
//
// Batches grow until they dwarf the timer's resolution. Then the warm-up is trimmed, and
// neighboring readings are merged until they look independent. The report has an estimate and an
// interval, or the reason why there's none. To drive the loop yourself, use a `Sampler`.
//
// `compare` does the same for the ratio or difference of two versions, and a `Comparison` is its
// loop.

pub module

part options, ledger, tally, batch, assessment, attempt, spending, report, wording, sampler
part pairs, ratios, variety, verdict, pair_sizes, pairing, comparison, disturbed

// The rules that claims hold the code to are written apart from it, so that one slip can't change
// both.
part rules/comparison, rules/disturbed, rules/spending, proofs/disturbed

import ./stats/groups
import ./stats/series
import ./stats/student
import ./stats/warm_up
