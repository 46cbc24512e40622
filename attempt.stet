// Counts the readings since a run last started over, and spaces out the looks at them. In a
// comparison, it counts pairs.
part of settle

type Attempt {
  // The readings up to the last that made a batch grow. They're all warm-up.
  discarded: Size = 0,
  // How many of the readings since those are usable, and how many will be at the next look.
  usable: Size = 0,
  next_look: Int,
  was_on_target: Bool = false,
}

fn Attempt.new(options: Options) -> Attempt { Attempt { next_look: options.min_readings } }

// Makes the first `discarded` readings warm-up, and forgets every look at them.
fn Attempt.start_over(edit self, discarded: Size, options: Options) {
  self = Attempt { ..Attempt.new(options), discarded }
}

// Whether the first look waits for this many readings, and one that could settle for more.
spec fn Attempt.waits_for(self, min_readings: Int) -> Bool {
  @next_look >= min_readings + if @was_on_target { 1 } else { 0 }
}

fn Attempt.is_look_due(self) -> Bool { @usable >= @next_look }

// Notes a look, and returns its estimate if the run has settled. Looks are a quarter further apart
// each time, so their total cost is in proportion to the readings. Each is a chance to be fooled,
// so it takes two in a row to settle.
fn Attempt.confirm(edit self, status: Status) -> Estimate? {
  @next_look = @usable + @usable.ceil_div(4)
  is_confirmed = replace(edit @was_on_target, status is :on_target(_))
  if is_confirmed and status is :on_target(estimate) { estimate } else { none }
}
