// Decides how many repetitions of a benchmark or a simulation to run, and when to stop.

pub module

part options, tally, batch, assessment, report, wording, sampler

import ./stats/groups
import ./stats/series
import ./stats/warm_up
