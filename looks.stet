// Spaces out the looks at a run's readings.
part of settle

// How many usable readings there will be at the next look, and whether the last was on target.
type Looks { next: Int, was_on_target: Bool = false }

fn Looks.new(options: Options) -> Looks { Looks { next: options.min_readings } }

// Notes a look at `usable` readings, and returns its estimate if the run has settled. Looks are a
// quarter further apart each time, so their total cost is in proportion to the readings. Each is a
// chance to be fooled, so it takes two in a row to settle.
fn Looks.confirm(edit self, usable: Size, status: Status) -> Estimate? {
  @next = usable + usable.ceil_div(4)
  is_confirmed = replace(edit @was_on_target, status is :on_target(_))
  if is_confirmed and status is :on_target(estimate) { estimate } else { none }
}
