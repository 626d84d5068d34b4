// The record head. It mixes new notes with the feedback and with what's already on the tape.
import math { tau }
import ../rules/lap { dip_reach }
import ../rules/level { Limiter, to_signal }
import ../rules/pickup { blend, in_parts }
import ../rules/tape { Ink, Tape }
import ./controls { Controls, ratio }
import ./easing { eased, ramped, tick }

// Feedback would pile up a rumble below this frequency, so that's filtered out.
const rumble_hertz = 12.0

// The limiter's lamp stays on for this long, so that it doesn't flicker between repeats.
const lamp_seconds = 0.8

// A fade that moves by this much with each sample is over in 4 ms.
const fade_stride = 1.0 / 128.0

// The last two samples of a sound, and the ink that it leaves where it's the loudest.
pub type Input { level: F64 = 0.0, previous: F64 = 0.0, ink: Ink = Ink {} }

pub fn Input.feed(edit self, level: F64, ink: Ink) {
  @previous = @level
  @level = level
  @ink = ink
}

// Unless the tape is at just its normal speed, its samples arrive between the sound's. Taking the
// nearest one would crackle.
fn Input.level_at(self, ago: F64) -> F64 { @level + (@previous - @level) * ago }

// `depth` is how much of the old sample is replaced, from 0 to 1. `dark` and `rumble` are the
// states of two low-pass filters. `lamp` is how long the limiter's lamp has left to shine.
// `spared` is how much of the last sample was neither faded nor darkened, if that was recorded on.
// `dip` is how much of the old sound is used, from `dip_reach` down to 0 at a splice.
pub type Recorder {
  pub note: Input = Input {},
  pub echo: Input = Input {},
  limiter: Limiter = Limiter(),
  depth: F64 = 0.0,
  spared: F64? = none,
  dip: Int = dip_reach,
  lamp: F64 = 0.0,
  dark: F64 = 0.0,
  rumble: F64 = 0.0,
}

pub fn Recorder.new() -> Recorder { Recorder {} }

pub fn Recorder.is_reined_in(self) -> Bool { @lamp > 0.0 }

pub fn Recorder.is_faded_out(self) -> Bool { @depth == 0.0 }

// The head fades out when it's switched off or paused, and as the tape stops. A sudden end would
// leave a step on the tape, which would click on every lap.
pub fn Recorder.follow(edit self, controls: Controls, speed: F64, must_pause: Bool) {
  wanted = if controls.is_recording { min(speed * 4.0, 1.0) } else { 0.0 }
  @depth = if must_pause { ramped(@depth, 0.0, fade_stride) } else { eased(@depth, wanted, 0.003) }

  @lamp -= tick
}

// Records over the sample that came under the record head `ago` of a tick before now.
pub fn Recorder.record(edit self, edit tape: Tape, ago: F64, controls: Controls) {
  // Scratching doesn't count as a flipped offcut's first pass.
  is_scratch = @is_faded_out() and controls.hand is :holding
  is_spared = not is_scratch and tape.count_pass()
  if @is_faded_out() {
    @spared = none
    @dip = dip_reach
    return
  }

  // A splice that could heal now lies between the last sample and this one. It leaves no step only
  // if the last had no old sound in it either, so this looks at the dip before that moves on.
  can_heal = @dip == 0 and @depth == 1.0
  @move_dip(tape)
  @overdub(edit tape, is_spared, ago, controls)
  if can_heal { tape.heal() }
}

// The old sound dips at a splice just as it does in a saved loop, and new sound runs on over it.
fn Recorder.move_dip(edit self, tape: Tape) {
  @dip = if tape.has_splice(-dip_reach, 1) { max(@dip - 1, 0) } else { min(@dip + 1, dip_reach) }
}

// Mixes the note and the feedback with the old sound. The loudest of them gives the ink.
fn Recorder.overdub(edit self, edit tape: Tape, is_spared: Bool, ago: F64, controls: Controls) {
  dipped = F64(tape.beneath(0).level * @dip / dip_reach)
  untouched = dipped * @share_spared(tape, is_spared)
  kept = (dipped - untouched) * share_kept(controls)
  fed_back = @echo.level_at(ago) * ratio(controls.feedback)
  copied = untouched + @darken(kept + fed_back, controls.darkening)
  played = @note.level_at(ago)

  is_echo = fed_back.abs() > (untouched + kept).abs()
  ink = if played.abs() > copied.abs() { @note.ink } else { @copied_ink(tape, is_echo, is_spared) }
  @write(edit tape, copied + played, ink)
}

// A mark gets older each time that it's copied, unless it's spared.
fn Recorder.copied_ink(self, tape: Tape, is_echo: Bool, is_spared: Bool) -> Ink {
  if is_echo { return aged(@echo.ink) }
  if is_spared { tape.beneath(0).ink() } else { aged(tape.beneath(0).ink()) }
}

fn aged(ink: Ink) -> Ink { Ink { ..ink, age: ink.age + 1 } }

// The limiter comes before the fade, so that a fade ends at just the level that was there.
fn Recorder.write(edit self, edit tape: Tape, sound: F64, ink: Ink) {
  reined = @limiter.rein(to_signal(sound))
  tape.record(blend(tape.beneath(0).level, reined, in_parts(@depth)), ink)
  if @limiter.is_working() { @lamp = lamp_seconds }
}

// Sparing begins and ends at a splice, unless the tape was wound back during its pass. Then it has
// to fade in, since no head would lift for the step.
fn Recorder.share_spared(edit self, tape: Tape, is_spared: Bool) -> F64 {
  var share = if is_spared { 1.0 } else { 0.0 }
  if @spared is some(last) and last != share and not tape.has_splice(0, 1) {
    share = ramped(last, share, fade_stride)
  }

  @spared = share
  share
}

// The last lap gets only the room that the feedback leaves, so the two together can't make an echo
// grow until the feedback is over 100%.
fn share_kept(controls: Controls) -> F64 {
  ratio(controls.sustain) * max(1.0 - ratio(controls.feedback), 0.0)
}

fn Recorder.darken(edit self, level: F64, darkening: Int) -> F64 {
  // The filter closes from about 8 kHz at 0% to about 500 Hz at 100%.
  clarity = 1.0 - ratio(darkening)
  @dark += (level - @dark) * (0.09 + 0.65 * clarity * clarity)
  @rumble += (@dark - @rumble) * tau * rumble_hertz * tick
  @dark - @rumble
}
