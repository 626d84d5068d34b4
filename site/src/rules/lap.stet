// One lap of the tape, as it's saved. A file has no head to lift, so its sound dips at each join.
import ./level { Level }
import ./tape { Tape }

// A dip takes in this many samples on each side of its join.
pub const dip_reach = 160

// The audio thread looks for splices this many samples at a time, since most tape has none.
const search_span = 320

// Each of the `joins` is how many samples come before it.
pub data Lap { levels: List<Level>, joins: List<Size> }

pub fn Lap.of(tape: Tape, is_recording: Bool) -> Lap {
  claim result.levels == tape.samples.map(sample => sample.level)

  var joins = List<Size>()
  if is_recording { joins.push(tape.at + 1) }
  for start in 0..tape.length() by search_span {
    end = min(start + search_span, tape.length())
    if not tape.has_splice(tape.at - end, tape.at - start) { continue }
    for index in start..end {
      distance = tape.at - index
      if tape.has_splice(distance - 1, distance) { joins.push(index + 1) }
    }
  }

  Lap { levels: tape.samples.map(sample => sample.level), joins }
}

spec fn is_near(index: Int, join: Int, length: Int) -> Bool {
  any offset in -160..160 { index == (join + offset).floor_mod(length) }
}

pub fn Lap.dipped(self) -> List<Level> {
  require not @levels.is_empty()
  claim result.size == @levels.size
  claim every i, level in @levels {
    result[i] == level or any join in @joins { is_near(i, join, @levels.size) }
  }

  var levels = @levels
  for join in @joins { dip(edit levels, join) }
  levels
}

fn dip(edit levels: [Level], join: Size) {
  require not levels.is_empty()
  claim every i, level in old levels { levels[i] == level or is_near(i, join, levels.size) }

  for offset in -dip_reach..dip_reach {
    index = (join + offset).floor_mod(levels.size)
    away = if offset < 0 { -1 - offset } else { offset }
    levels[index] = levels[index] * away / dip_reach
  }
}
