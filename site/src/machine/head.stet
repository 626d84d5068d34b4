// A playback head, which slides along the tape.
import ../rules/level { Level }
import ../rules/pickup { Gap, in_parts, parts, pick_up }
import ../rules/tape { Ink, Stretch, Tape, full_length }
import ./controls { HeadSetting, clearance, fit }
import ./easing { eased, ramped, tick }
import ./motor { top_speed }

// A head lifts off this many samples before a splice, and lands as many after. Otherwise each join
// would click, since the samples on the tape are never faded into each other.
const splice_reach = 96

// It takes this many samples to lift or to land, so it's right off before the splice arrives.
const lift_samples = 80.0

// A head follows its setting this many seconds behind, so moving it bends the pitch.
const slide_lag = 0.09

// `distance` is from the record head, in samples. `slide` is how fast that's growing.
// `level` and `ink` are what it last played, and `loudness` is its recent peak.
pub type Head {
  pub readonly distance: F64,
  slide: F64 = 0.0,
  contact: F64 = 1.0,
  pub readonly level: Level = 0,
  pub readonly ink: Ink = Ink {},
  pub readonly loudness: F64 = 0.0,
}
  claim F64(clearance) <= @distance <= F64(full_length)
  claim @slide.abs() <= top_speed + 1.0
  claim if @contact == 0.0 { @level == 0 }

pub fn Head.new(setting: HeadSetting) -> Head { Head { distance: F64(setting.distance) } }

// It's on the loop, and `slide` is how far it really moved, unless it has met one of the ends.
pub spec fn Head.has_slid_from(self, before: Head, length: Int) -> Bool {
  (first, last) = (F64(clearance), F64(length - clearance))
  first <= @distance <= last
    and (@distance == before.distance + @slide
      or (@slide == 0.0 and (@distance == first or @distance == last)))
}

pub fn Head.slide_toward(edit self, distance: Int, length: Int) {
  claim @has_slid_from(old self, length)

  wanted = (F64(fit(distance, length)) - @distance) * tick / slide_lag
  @slide = eased(@slide, wanted.clamp(-top_speed, top_speed), 0.015)

  // A cut may leave a head beyond the end of the loop. It's pushed back, and stops sliding.
  reached = @distance + @slide
  @distance = reached.clamp(F64(clearance), F64(fit(length, length)))
  if @distance != reached { @slide = 0.0 }
}

// The head is between the sample at this distance and the next.
spec fn Head.sample_beneath(self, phase: F64) -> Int { in_parts(@distance - phase) / parts }

// It adds nothing to the two samples that it's between, and is silent if they aren't passing it.
// From a quarter of normal speed up, in either direction, it plays them in full unless it's lifted.
pub spec fn Head.is_playing(self, tape: Tape, phase: F64, speed: F64) -> Bool {
  near = @sample_beneath(phase)
  (one, other) = (tape.beneath(near).level, tape.beneath(near + 1).level)
  (lower, higher) = (min(one, other), max(one, other))
  passing = (speed - @slide).abs()
  min(lower, 0) <= @level <= max(higher, 0)
    and @ink == tape.beneath(near).ink()
    and if passing == 0.0 { @level == 0 }
    and if passing >= 0.25 and @contact == 1.0 { lower <= @level <= higher }
}

pub spec fn Head.is_within(self, samples: Int, place: Int) -> Bool {
  F64(place - samples) <= @distance <= F64(place + samples)
}

// It's in the stretch, or so close that it might have no time to lift for a splice at either end.
pub fn Head.is_close_to(self, stretch: Stretch) -> Bool {
  require stretch.far <= full_length
  claim result or every place in stretch.near..stretch.far { not @is_within(3000, place) }

  F64(stretch.near - clearance) < @distance < F64(stretch.far + clearance)
}

pub fn Head.is_lifted(self) -> Bool { @contact == 0.0 }

// The tape is moving at `speed`, and is `phase` of a sample past its last whole step.
pub fn Head.play(edit self, tape: Tape, phase: F64, speed: F64, is_editing: Bool = false) {
  require 0.0 <= phase <= 1.0
  claim @is_playing(tape, phase, speed)
  claim identical(@distance, old @distance) and identical(@slide, old @slide)

  // Only a splice or an edit lifts it off the tape.
  spec near = (old self).sample_beneath(phase)
  claim if old @contact == 1.0 and not is_editing and not tape.has_splice(near - 96, near + 96) {
    @contact == 1.0
  }

  place = in_parts(@distance - phase)
  distance = place / parts
  passing = (speed - @slide).abs()

  // Fast tape brings a splice sooner, so the head has less time to lift.
  is_at_splice = tape.has_splice(distance - splice_reach, distance + splice_reach)
  wanted = if is_at_splice or is_editing { 0.0 } else { 1.0 }
  @contact = ramped(@contact, wanted, max(passing, 1.0) / lift_samples)

  @ink = tape.beneath(distance).ink()
  @level = pick_up(tape, Gap {
    distance,
    between: place % parts,
    passing: in_parts(passing),
    contact: in_parts(@contact),
  })

  @loudness = max(F64(@level).abs(), eased(@loudness, 0.0, 0.05))
}

// Whatever is on the rest of the loop, or on the splicing block, makes no difference to what a head
// plays. The tape close by matters only in whether it has a splice.
pub proof fn plays_nothing_else(head: Head, tape: Tape, other: Tape, phase: F64, speed: F64) {
  require 0.0 <= phase <= 1.0

  spec near = head.sample_beneath(phase)

  require tape.beneath(near).level == other.beneath(near).level
  require tape.beneath(near + 1).level == other.beneath(near + 1).level
  require tape.has_splice(near - 96, near + 96) == other.has_splice(near - 96, near + 96)

  claim level_played(head, tape, phase, speed) == level_played(head, other, phase, speed)
}

fn level_played(head: Head, tape: Tape, phase: F64, speed: F64) -> Level {
  var playing = head
  playing.play(tape, phase, speed)
  playing.level
}
