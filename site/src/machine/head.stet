// A playback head, which slides along the tape.
import ../rules/level { Level }
import ../rules/pickup { Gap, parts, pick_up }
import ../rules/tape { Ink, Tape }
import ./controls { HeadSetting, fit }
import ./easing { eased, tick }
import ./motor { top_speed }

// A head lifts off this many samples before a splice, and lands as many after. Otherwise each join
// would click, since the samples on the tape are never faded into each other.
const splice_reach = 96

// A head follows its setting this many seconds behind, so moving it bends the pitch.
const slide_lag = 0.09

// `distance` is from the record head, in samples. `slide` is how fast that's growing.
// `level` and `ink` are what it last played, and `loudness` is its recent peak.
pub type Head {
  pub readonly distance: F64,
  slide: F64 = 0.0,
  contact: F64 = 1.0,
  pub readonly level: Level = 0,
  pub readonly ink: Ink = Ink {},
  pub readonly loudness: F64 = 0.0,
}

pub fn Head.new(setting: HeadSetting) -> Head { Head { distance: F64(setting.distance) } }

pub fn Head.slide_toward(edit self, distance: Int, length: Int) {
  wanted = (F64(fit(distance, length)) - @distance) * tick / slide_lag
  @slide = eased(@slide, wanted.clamp(-top_speed, top_speed), 0.015)

  // A cut may leave a head beyond the end of the loop. It's pushed back, and stops sliding.
  reached = @distance + @slide
  @distance = min(reached, F64(fit(length, length)))
  if @distance != reached { @slide = 0.0 }
}

// The tape is moving at `speed`, and is `phase` of a sample past its last whole step.
pub fn Head.play(edit self, tape: Tape, phase: F64, speed: F64) {
  place = ((@distance - phase) * F64(parts)).to_int_clamped()
  distance = place / parts
  is_at_splice = tape.grain(distance - splice_reach, distance + splice_reach) is none
  @contact = eased(@contact, if is_at_splice { 0.0 } else { 1.0 }, 0.001)

  @ink = tape.beneath(distance).ink()
  @level = pick_up(tape, Gap {
    distance,
    between: place % parts,
    passing: ((speed - @slide).abs() * F64(parts)).to_int_clamped(),
    contact: (@contact * F64(parts)).to_int_clamped(),
  })

  @loudness = max(F64(@level).abs(), eased(@loudness, 0.0, 0.05))
}
