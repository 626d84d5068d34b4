// One lap of the tape, as it's saved. A file has no head to lift, so its sound dips at each join.
import ./level { Level }
import ./tape { Tape }

// A dip takes in this many samples on each side of its join.
const dip_reach = 160

// Whether the sound may jump between this sample and the one before it.
fn has_join_before(tape: Tape, index: Int, is_recording: Bool) -> Bool {
  require 0 <= index < tape.length()

  previous = if index == 0 { tape.length() - 1 } else { index - 1 }
  (is_recording and previous == tape.at)
    or tape.grain_between(tape.samples[previous], tape.samples[index], 1) is none
}

// Each of the `joins` is the index of the sample that follows it.
pub data Lap { levels: List<Level>, joins: List<Size> }

pub fn Lap.of(tape: Tape, is_recording: Bool) -> Lap {
  claim result.levels == tape.samples.map(sample => sample.level)

  var joins = List<Size>()
  for index in 0..tape.length() {
    if has_join_before(tape, index, is_recording) { joins.push(index) }
  }

  Lap { levels: tape.samples.map(sample => sample.level), joins }
}

spec fn is_near(index: Int, join: Int, length: Int) -> Bool {
  any offset in -160..160 { index == (join + offset).floor_mod(length) }
}

pub fn Lap.dipped(self) -> List<Level> {
  require not @levels.is_empty()
  claim result.size == @levels.size
  claim every i, level in @levels {
    result[i] == level or any join in @joins { is_near(i, join, @levels.size) }
  }

  var levels = @levels
  for join in @joins { dip(edit levels, join) }
  levels
}

fn dip(edit levels: [Level], join: Size) {
  require not levels.is_empty()
  claim every i, level in old levels { levels[i] == level or is_near(i, join, levels.size) }

  for offset in -dip_reach..dip_reach {
    index = (join + offset).floor_mod(levels.size)
    away = if offset < 0 { -1 - offset } else { offset }
    levels[index] = levels[index] * away / dip_reach
  }
}
