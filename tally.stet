// Accounts for every reading.
part of settle

pub type Role = warm_up | kept | left_over

// The readings in order are `warm_up` that were trimmed, `kept` that make up the groups, and
// `left_over` that didn't fill a group. But a disturbed reading among the kept ones is left over
// too, and the groups close up over that gap.
pub type Tally {
  pub readonly readings: Size,
  pub readonly warm_up: Size,
  pub readonly kept: Size,
  pub readonly left_over: Size,
  pub readonly groups: Size,
  pub readonly group_size: Size,
  pub readonly gaps: Set<Size> = Set(),
}
  claim @warm_up + @kept + @left_over == @readings
  claim @kept == @groups * @group_size
  claim @gaps.size <= @left_over
  claim every gap in @gaps { @warm_up <= gap < @warm_up + @kept + @gaps.size }

// The position just past the last kept reading.
spec fn Tally.kept_end(self) -> Int { @warm_up + @kept + @gaps.size }

spec fn unmarked(marks: [Bool]) -> Int { marks.count(is_marked => not is_marked) }

// Whether the readings that this tally keeps are the first after its warm-up that have no mark.
spec fn Tally.skips(self, marks: [Bool]) -> Bool {
  @readings == marks.size
    and unmarked(marks[@warm_up..@kept_end()]) == @kept
    and every at in @warm_up..@kept_end() { @gaps.has(at) == marks[at] }
}

fn tally_of(readings: Size, warm_up: Size, groups: Size = 0, group_size: Size = 0) -> Tally {
  require warm_up + groups * group_size <= readings

  kept = groups * group_size
  Tally { readings, warm_up, kept, left_over: readings - warm_up - kept, groups, group_size }
}

// The tally of a whole run, if this one is of its usable readings: those that follow the
// `discarded` ones and have no mark. `marks` says whether each of the run's readings was disturbed.
fn Tally.in_run(self, discarded: Size, marks: [Bool]) -> Tally {
  proved require discarded <= marks.size
  proved require @readings == unmarked(marks[discarded..])

  claim result.skips(marks)
  claim result.groups == @groups and result.group_size == @group_size
  claim discarded <= result.warm_up and unmarked(marks[discarded..result.warm_up]) == @warm_up
  claim result.warm_up == discarded or not marks[result.warm_up - 1]

  warm_up = past_unmarked(marks, discarded, @warm_up)
  var gaps = Set<Size>()
  for at in warm_up..past_unmarked(marks, warm_up, @kept) {
    invariant gaps.size + unmarked(marks[warm_up..at]) == at - warm_up
    invariant every gap in gaps { warm_up <= gap < at }
    invariant every done in warm_up..at { gaps.has(done) == marks[done] }

    if marks[at] { gaps.add(at) }
  }

  Tally { ..tally_of(marks.size, warm_up, @groups, @group_size), gaps }
}

// The position just past the first `count` readings from `first` that have no mark.
fn past_unmarked(marks: [Bool], first: Size, count: Size) -> Size {
  proved require first <= marks.size and count <= unmarked(marks[first..])

  claim first <= result <= marks.size and unmarked(marks[first..result]) == count
  claim unmarked(marks[result..]) == unmarked(marks[first..]) - count
  claim result == first or not marks[result - 1]

  var end = first, passed = 0
  while passed < count {
    decreases marks.size - end
    invariant first <= end <= marks.size and passed == unmarked(marks[first..end])
    invariant passed < count or end == first or not marks[end - 1]

    if not marks[end] { passed += 1 }
    end += 1
  }

  end
}

// What became of a reading, counting from 0. It's none if there was no such reading.
pub fn Tally.role(self, reading: Int) -> Role? {
  spec is_kept = @warm_up <= reading < @kept_end() and not @gaps.has(reading)

  claim (result is none) == (reading < 0 or reading >= @readings)
  claim (result is some(:warm_up)) == (0 <= reading < @warm_up)
  claim (result is some(:kept)) == is_kept
  claim (result is some(:left_over)) == (@warm_up <= reading < @readings and not is_kept)

  if reading < 0 or reading >= @readings { return none }
  if reading < @warm_up {
    :warm_up
  } else if reading < @warm_up + @kept + @gaps.size and not @gaps.has(reading) {
    :kept
  } else {
    :left_over
  }
}

// Whatever came before a warm-up reading is warm-up too.
pub proof fn warm_up_is_a_prefix(tally: Tally, earlier: Int, later: Int) {
  require 0 <= earlier <= later

  claim if tally.role(later) is some(:warm_up) { tally.role(earlier) is some(:warm_up) }
}
