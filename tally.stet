// Accounts for every reading.
part of settle

pub type Role = warm_up | kept | left_over

// The readings in order are `warm_up` that were trimmed, `kept` that make up the groups, and
// `left_over` that didn't fill a group.
pub type Tally {
  pub readonly readings: Size,
  pub readonly warm_up: Size,
  pub readonly kept: Size,
  pub readonly left_over: Size,
  pub readonly groups: Size,
  pub readonly group_size: Size,
}
  claim @warm_up + @kept + @left_over == @readings
  claim @kept == @groups * @group_size

fn tally_of(readings: Size, warm_up: Size, groups: Size = 0, group_size: Size = 0) -> Tally {
  require warm_up + groups * group_size <= readings

  kept = groups * group_size
  Tally { readings, warm_up, kept, left_over: readings - warm_up - kept, groups, group_size }
}

// The same tally, with `count` more readings of warm-up before it.
fn Tally.after_warm_up(self, count: Size) -> Tally {
  Tally { ..self, readings: count + @readings, warm_up: count + @warm_up }
}

// What became of a reading, counting from 0. It's none if there was no such reading.
pub fn Tally.role(self, reading: Int) -> Role? {
  claim (result is none) == (reading < 0 or reading >= @readings)
  claim (result is some(:warm_up)) == (0 <= reading < @warm_up)
  claim (result is some(:kept)) == (@warm_up <= reading < @warm_up + @kept)
  claim (result is some(:left_over)) == (@readings - @left_over <= reading < @readings)

  if reading < 0 or reading >= @readings { return none }
  if reading < @warm_up {
    :warm_up
  } else if reading < @warm_up + @kept {
    :kept
  } else {
    :left_over
  }
}

// Whatever came before a warm-up reading is warm-up too.
pub proof fn warm_up_is_a_prefix(tally: Tally, earlier: Int, later: Int) {
  require 0 <= earlier <= later

  claim if tally.role(later) is some(:warm_up) { tally.role(earlier) is some(:warm_up) }
}
