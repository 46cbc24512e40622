// Accounts for every reading. A comparison's tally counts pairs in the same way.
//
// A reading is left out if it was marked as disturbed. A pair is left out if either of its readings
// was, or to keep the order of the others alternating. All the rest are usable.
part of settle

pub type Role = warm_up | kept | left_over

// The readings in order are `warm_up` that were trimmed, `kept` that make up the groups, and
// `left_over` that didn't fill a group. But one among the kept that's left out for a mark is left
// over too, and the groups close up over that gap. In a comparison these are pairs, and a gap may
// be an unmarked pair that follows disturbed ones.
pub type Tally {
  pub readonly readings: Size,
  pub readonly warm_up: Size,
  pub readonly kept: Size,
  pub readonly left_over: Size,
  pub readonly groups: Size,
  pub readonly group_size: Size,
  pub readonly gaps: Set<Size> = Set(),
}
  claim @warm_up + @kept + @left_over == @readings
  claim @kept == @groups * @group_size
  claim @gaps.size <= @left_over
  claim every gap in @gaps { @warm_up <= gap < @warm_up + @kept + @gaps.size }

// The position just past the last kept reading.
spec fn Tally.kept_end(self) -> Int { @warm_up + @kept + @gaps.size }

spec fn count_usable(left_out: [Bool]) -> Int { left_out.count(is_left_out => not is_left_out) }

// Whether the readings that this tally keeps are the first usable ones after its warm-up.
spec fn Tally.skips(self, left_out: [Bool]) -> Bool {
  @readings == left_out.size
    and count_usable(left_out[@warm_up..@kept_end()]) == @kept
    and every at in @warm_up..@kept_end() { @gaps.has(at) == left_out[at] }
}

fn tally_of(readings: Size, warm_up: Size, groups: Size = 0, group_size: Size = 0) -> Tally {
  require warm_up + groups * group_size <= readings

  kept = groups * group_size
  Tally { readings, warm_up, kept, left_over: readings - warm_up - kept, groups, group_size }
}

// The tally of a whole run, if this one is of the usable readings that follow the `discarded` ones.
// `left_out` has an item for each of the run's readings.
fn Tally.in_run(self, discarded: Size, left_out: [Bool]) -> Tally {
  proved require discarded <= left_out.size
  proved require @readings == count_usable(left_out[discarded..])

  claim result.skips(left_out)
  claim result.groups == @groups and result.group_size == @group_size
  claim discarded <= result.warm_up
    and count_usable(left_out[discarded..result.warm_up]) == @warm_up
  claim result.warm_up == discarded or not left_out[result.warm_up - 1]

  warm_up = past_usable(left_out, discarded, @warm_up)
  var gaps = Set<Size>()
  for at in warm_up..past_usable(left_out, warm_up, @kept) {
    invariant gaps.size + count_usable(left_out[warm_up..at]) == at - warm_up
    invariant every gap in gaps { warm_up <= gap < at }
    invariant every done in warm_up..at { gaps.has(done) == left_out[done] }

    if left_out[at] { gaps.add(at) }
  }

  Tally { ..tally_of(left_out.size, warm_up, @groups, @group_size), gaps }
}

// The position just past the first `count` usable readings from `first`.
fn past_usable(left_out: [Bool], first: Size, count: Size) -> Size {
  proved require first <= left_out.size and count <= count_usable(left_out[first..])

  claim first <= result <= left_out.size and count_usable(left_out[first..result]) == count
  claim count_usable(left_out[result..]) == count_usable(left_out[first..]) - count
  claim result == first or not left_out[result - 1]

  var end = first, passed = 0
  while passed < count {
    decreases left_out.size - end
    invariant first <= end <= left_out.size and passed == count_usable(left_out[first..end])
    invariant passed < count or end == first or not left_out[end - 1]

    if not left_out[end] { passed += 1 }
    end += 1
  }

  end
}

// What became of a reading, counting from 0. It's none if there was no such reading.
pub fn Tally.role(self, reading: Int) -> Role? {
  spec is_kept = @warm_up <= reading < @kept_end() and not @gaps.has(reading)

  claim (result is none) == (reading < 0 or reading >= @readings)
  claim (result is some(:warm_up)) == (0 <= reading < @warm_up)
  claim (result is some(:kept)) == is_kept
  claim (result is some(:left_over)) == (@warm_up <= reading < @readings and not is_kept)

  if reading < 0 or reading >= @readings { return none }
  if reading < @warm_up {
    :warm_up
  } else if reading < @warm_up + @kept + @gaps.size and not @gaps.has(reading) {
    :kept
  } else {
    :left_over
  }
}

// Whatever came before a warm-up reading is warm-up too.
pub proof fn warm_up_is_a_prefix(tally: Tally, earlier: Int, later: Int) {
  require 0 <= earlier <= later

  claim if tally.role(later) is some(:warm_up) { tally.role(earlier) is some(:warm_up) }
}
