// Keeps the books of a run or a comparison: its readings, and what they've spent of the budget.
part of settle

// The result of one batch, added up over its repetitions.
pub data Reading { repetitions: Count, total: F64, is_disturbed: Bool = false }

pub fn Reading.per_repetition(self) -> F64 { @total / F64(@repetitions) }

// Why a reading was refused.
pub type Refusal = already_done | not_finite | negative_time

Refusal is Shown {
  fn text(self) -> Text {
    match self {
      :already_done => "the run has already ended"
      :not_finite => "a reading has to be a finite number"
      :negative_time => "a time can't be negative"
    }
  }
}

// All that `record` is told about one batch.
data Entry { reading: Reading, extra_seconds: F64 }

fn Entry.check(self, source: Source) fails Refusal {
  if not @reading.total.is_finite() or not @extra_seconds.is_finite() { fail :not_finite }
  if @timed_seconds(source) < 0.0 or @extra_seconds < 0.0 { fail :negative_time }
}

// A simulation's total isn't a time.
fn Entry.timed_seconds(self, source: Source) -> F64 {
  if source is :timer(_) { @reading.total } else { 0.0 }
}

fn Entry.extra_per_repetition(self) -> F64 { @extra_seconds / F64(@reading.repetitions) }

type Ledger {
  options: Options,
  // The entries are stored as two lists, so that a user can borrow the readings without a copy.
  // Only `add` and `entry` deal with that.
  readings: List<Reading> = [],
  extras: List<F64> = [],
  repetitions: Int = 0,
  seconds: F64 = 0.0,
}
  claim @extras.size == @readings.size <= @options.budget.readings
  claim @repetitions == @readings.sum(reading => reading.repetitions)
  claim 0 <= @repetitions <= @options.budget.repetitions

// Whether this is the `earlier` ledger, once it's charged for one more entry.
spec fn Ledger.follows(self, earlier: Ledger, reading: Reading, extra_seconds: F64) -> Bool {
  timed = if earlier.options.source is :timer(_) { reading.total } else { 0.0 }
  identical(@options, earlier.options)
    and identical(@readings, earlier.readings + [reading])
    and identical(@extras, earlier.extras + [extra_seconds])
    and identical(@seconds, earlier.seconds + timed + extra_seconds)
}

fn Ledger.add(edit self, entry: Entry) {
  proved require @readings.size < @options.budget.readings
  proved require @repetitions + entry.reading.repetitions <= @options.budget.repetitions

  claim @follows(old self, entry.reading, entry.extra_seconds)

  @readings.push(entry.reading)
  @extras.push(entry.extra_seconds)
  @repetitions += entry.reading.repetitions
  @seconds = @seconds + entry.timed_seconds(@options.source) + entry.extra_seconds
}

fn Ledger.entry(self, at: Size) -> Entry {
  require at < @readings.size

  Entry { reading: @readings[at], extra_seconds: @extras[at] }
}

// The seconds that one reading was charged.
fn Ledger.charge(self, at: Size) -> F64 {
  require at < @readings.size

  entry = @entry(at)
  entry.timed_seconds(@options.source) + entry.extra_seconds
}

// The extra seconds to expect of each repetition, from one version's `last` reading and its
// `earlier` one, if it had one. The lower rate is used, so that a setup that's paid once doesn't
// end a run.
fn Ledger.extra_rate(self, last: Size, earlier: Size?) -> F64 {
  require last < @readings.size
  require if earlier is some(at) { at < last }

  at = earlier else return 0.0
  min(@entry(last).extra_per_repetition(), @entry(at).extra_per_repetition())
}

// The repetitions of a batch or a pair that's yet to be held against the budget. Growing a batch,
// or adding two, can pass the largest Int, and then the budget has to refuse it without overflow.
type Wanted = i128

// What the next batch or pair would spend. Its `seconds` are only expected of one that has grown.
data Cost { readings: u8, repetitions: Wanted, seconds: F64 = 0.0 }

// The first limit that rules out this cost, if any does.
fn Ledger.limit_against(self, cost: Cost) -> Limit? {
  claim (result is some(:readings)) == (@readings.size + cost.readings > @options.budget.readings)
  claim if result is not some(:readings) {
    (result is some(:repetitions))
      == (@repetitions + cost.repetitions > @options.budget.repetitions)
  }

  claim if result is none { @seconds < @options.budget.seconds }

  budget = @options.budget
  if cost.readings > budget.readings - @readings.size { return :readings }
  if cost.repetitions > budget.repetitions - @repetitions { return :repetitions }
  if @has_seconds() and @seconds + cost.seconds < budget.seconds { none } else { :seconds }
}

fn Ledger.has_seconds(self) -> Bool { @seconds < @options.budget.seconds }
