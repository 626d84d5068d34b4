// The whole instrument. It's a plain value, so it runs the same on the audio thread as in a test.
import ../rules/level { Limiter, full_scale, to_signal }
import ../rules/tape { Direction, Ink, Stretch, Tape }
import ./controls { Controls, HeadName, fit, ratio }
import ./easing { eased }
import ./head { Head }
import ./motor { Motor }
import ./recorder { Input, Recorder }
import ./mixer { Mixer }
import ./synth { Note, Synth }

// `phase` is how far the tape is past its last whole step, from 0 up to 1.
// `travel` is how many samples the reel has turned in all.
pub type Machine {
  pub readonly controls: Controls,
  pub readonly tape: Tape = Tape(),
  pub readonly synth: Synth = Synth(),
  pub readonly motor: Motor = Motor(),
  pub readonly recorder: Recorder = Recorder(),
  pub readonly heads: List<Head>,
  pub readonly mixer: Mixer = Mixer(),
  pub readonly travel: F64 = 0.0,
  phase: F64 = 0.0,
}

pub fn Machine.new(controls: Controls) -> Machine {
  Machine { controls, heads: controls.heads.map(Head.new) }
}

pub type Command = adjust(Controls) | press(Note) | release(Note) | turn_reel(samples: F64)

pub fn Machine.obey(edit self, command: Command) {
  match command {
    :adjust(controls) => @controls = controls
    :press(note) => @synth.press(note)
    :release(note) => @synth.release(note)
    :turn_reel(samples) => @motor.turn_by_hand(samples)
  }
}

// Fills a block with left and right samples in turn. This is all that the speakers ever get.
pub fn Machine.fill(edit self, edit block: [F32]) {
  for frame in 0..block.size / 2 {
    note = @synth.next()
    @run_tape(note)
    (left, right) = @mixer.mix(note, @heads, @controls)
    block[frame * 2] = F32(left) / F32(full_scale)
    block[frame * 2 + 1] = F32(right) / F32(full_scale)
  }
}

fn Machine.run_tape(edit self, note: F64) {
  @motor.advance(@controls)
  for i in 0..@heads.size {
    @heads[i].slide_toward(@controls.heads[i].distance, @tape.length())
    @heads[i].play(@tape, @phase, @motor.speed)
  }

  @travel += @motor.speed
  @phase += @motor.speed
  while @phase >= 1.0 {
    @phase -= 1.0
    @step(:forward, note)
  }

  while @phase < 0.0 {
    @phase += 1.0
    @step(:backward, note)
  }
}

fn Machine.step(edit self, direction: Direction, note: F64) {
  @tape.step(direction)
  if not @controls.is_recording { return }

  source = @heads[Int(@controls.source)]
  played = Input { level: note, ink: Ink { note: @synth.latest } }
  @recorder.record(
    edit @tape,
    played,
    Input { level: F64(source.level), ink: source.ink },
    @controls,
  )
}
