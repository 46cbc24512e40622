// Decides how many repetitions of a benchmark or a simulation to run, and when to stop.
//
//     report = settle.measure(settle.Options { source: :timer(1e-6) }, count => seconds_for(count))
//
// Batches grow until they dwarf the timer's resolution. Then the warm-up is trimmed, and
// neighboring readings are merged until they look independent. The report has an estimate and an
// interval, or the reason why there's none. To drive the loop yourself, use a `Sampler`.
//
// `compare` does the same for the ratio or difference of two versions, and a `Comparison` is its
// loop.

pub module

// What a run and a comparison share.
part options, ledger, attempt, batch, disturbed, tally, spending, findings, assessment, wording

// A run, and then a comparison.
part sampler, progress, report
part comparison, pairing, pair_sizes, pairs, ratios, variety, verdict

// The larger rules that claims hold the code to. They're written apart from that code,
// so that one slip can't change both.
part rules/run, rules/comparison, rules/disturbed, rules/spending, proofs/disturbed

import ./stats/groups
import ./stats/series
import ./stats/student
import ./stats/warm_up
