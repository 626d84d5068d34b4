// Four bars that play themselves, which leaves both hands free for the tape.
import ./synth { Note, Pitch, Synth, Voice }

// A sixteenth note at 100 beats a minute, in samples of tape and in seconds.
const step_samples = 4800.0
const step_seconds = 0.15
const steps = 64

// `step` and `length` are in sixteenths.
type Hit { step: Int, length: F64, voice: Voice, pitch: Pitch }

// It's in A minor, so the white keys go with it, and is sparse, so the echoes have room.
const score = [
  Hit { step: 0, length: 0.6, voice: :skank, pitch: 57 },
  Hit { step: 6, length: 0.7, voice: :melodica, pitch: 76 },
  Hit { step: 7, length: 0.7, voice: :melodica, pitch: 74 },
  Hit { step: 9, length: 1.2, voice: :melodica, pitch: 72 },
  Hit { step: 16, length: 0.6, voice: :skank, pitch: 62 },
  Hit { step: 24, length: 1.0, voice: :bell, pitch: 76 },
  Hit { step: 36, length: 0.6, voice: :skank, pitch: 64 },
  Hit { step: 44, length: 0.7, voice: :melodica, pitch: 67 },
  Hit { step: 45, length: 1.2, voice: :melodica, pitch: 69 },
  Hit { step: 52, length: 1.0, voice: :bell, pitch: 72 },
]

// It keeps time by the tape, so it stays in step with its echoes at any speed. `wait` is how much
// tape has to go by before `step` is played.
pub type Riff { step: Int = 0, wait: F64 = 0.0 }

pub fn Riff.new() -> Riff { Riff {} }

pub fn Riff.advance(edit self, edit synth: Synth, speed: F64) {
  if @wait <= 0.0 {
    for hit in score {
      if hit.step != @step { continue }
      synth.strike(Note { voice: hit.voice, pitch: hit.pitch }, hit.length * step_seconds)
    }

    @step = (@step + 1) % steps
    @wait += step_samples
  }

  @wait -= max(speed, 0.0)
}
