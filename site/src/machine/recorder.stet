// The record head. It mixes new notes with the feedback and with what's already on the tape.
import math { tau }
import ../rules/level { Limiter, to_signal }
import ../rules/tape { Ink, Tape }
import ./controls { Controls, ratio }
import ./easing { tick }

// Feedback would pile up a rumble below this frequency, so that's filtered out.
const rumble_hertz = 12.0

// The last two samples of a sound, and the ink that it leaves where it's the loudest.
pub type Input { level: F64 = 0.0, previous: F64 = 0.0, ink: Ink = Ink {} }

pub fn Input.feed(edit self, level: F64, ink: Ink) {
  @previous = @level
  @level = level
  @ink = ink
}

// Unless the tape is at just its normal speed, its samples arrive between the sound's. Taking the
// nearest one would crackle.
fn Input.level_at(self, ago: F64) -> F64 { @level + (@previous - @level) * ago }

// `dark` and `rumble` are the states of two low-pass filters.
pub type Recorder {
  pub note: Input = Input {},
  pub echo: Input = Input {},
  pub readonly limiter: Limiter = Limiter(),
  dark: F64 = 0.0,
  rumble: F64 = 0.0,
}

pub fn Recorder.new() -> Recorder { Recorder {} }

pub fn Recorder.record(edit self, edit tape: Tape, ago: F64, controls: Controls) {
  played = @note.level_at(ago)
  kept = F64(tape.beneath(0).level) * share_kept(controls)
  fed_back = @echo.level_at(ago) * ratio(controls.feedback)
  copied = @darken(kept + fed_back, controls.darkening)

  original = if fed_back.abs() > kept.abs() { @echo.ink } else { tape.beneath(0).ink() }
  is_fresh = played.abs() > copied.abs()
  ink = if is_fresh { @note.ink } else { Ink { ..original, age: original.age + 1 } }
  tape.record(@limiter.rein(to_signal(copied + played)), ink)
}

// The last lap gets only the room that the feedback leaves, so the two together can't make an echo
// grow until the feedback is over 100%.
fn share_kept(controls: Controls) -> F64 {
  ratio(controls.sustain) * max(1.0 - ratio(controls.feedback), 0.0)
}

fn Recorder.darken(edit self, level: F64, darkening: Int) -> F64 {
  // The filter closes from about 8 kHz at 0% to about 500 Hz at 100%.
  clarity = 1.0 - ratio(darkening)
  @dark += (level - @dark) * (0.09 + 0.65 * clarity * clarity)
  @rumble += (@dark - @rumble) * tau * rumble_hertz * tick
  @dark - @rumble
}
