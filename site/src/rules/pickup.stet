// What a playback head picks up from the tape. This is the only way that the tape is heard.
import ./level { Level }
import ./tape { Tape }

// A head is usually somewhere between two samples, so places and speeds are counted in this many
// parts of a sample.
pub const parts = 4096

pub type Fraction = Int where 0 <= it <= parts

pub fn in_parts(samples: F64) -> Int {
  claim if 0.0 <= samples <= 1e6 { F64(result) <= samples * F64(parts) < F64(result) + 1.0 }
  claim if samples == 0.0 { result == 0 }
  claim if samples >= 0.25 { result >= parts / 4 }
  claim if samples == 1.0 { result == parts }

  (samples * F64(parts)).to_int_clamped()
}

// A head's gap is `between` parts of the way from the sample at `distance` to the one after it.
// `passing` is how many parts go by it in one sample's time, and `contact` is how well it touches.
pub data Gap { distance: Size, between: Fraction, passing: Size, contact: Fraction }

pub fn pick_up(tape: Tape, gap: Gap) -> Level {
  spec one = tape.beneath(gap.distance).level
  spec other = tape.beneath(gap.distance + 1).level
  claim never panics

  // It adds nothing to the two samples beneath it, and tape that isn't passing makes no sound.
  claim min(0, min(one, other)) <= result <= max(0, max(one, other))
  claim if gap.passing == 0 { result == 0 }

  // From a quarter of normal speed up, it plays them in full.
  claim if gap.passing >= 1024 and gap.contact == parts {
    min(one, other) <= result <= max(one, other) and (gap.between > 0 or result == one)
  }

  level = blend(tape.beneath(gap.distance).level, tape.beneath(gap.distance + 1).level, gap.between)
  scaled(scaled(level, min(gap.passing * 4, parts)), gap.contact)
}

// The level that's `share` of the way from one to the other.
pub fn blend(one: Level, other: Level, share: Fraction) -> Level {
  claim never panics
  claim min(one, other) <= result <= max(one, other)
  claim (share > 0 or result == one) and (share < parts or result == other)

  one + scaled(other - one, share)
}

fn scaled(value: Int, fraction: Fraction) -> Int {
  proved require value.abs() <= 65_536
  claim min(0, value) <= result <= max(0, value)
  claim (fraction > 0 or result == 0) and (fraction < parts or result == value)

  value * fraction / parts
}

// Whatever is on the rest of the loop, or on the splicing block, makes no difference to a head.
pub proof fn hears_nothing_else(tape: Tape, other: Tape, gap: Gap) {
  require tape.beneath(gap.distance).level == other.beneath(gap.distance).level
  require tape.beneath(gap.distance + 1).level == other.beneath(gap.distance + 1).level
  claim pick_up(tape, gap) == pick_up(other, gap)
}
