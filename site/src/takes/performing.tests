// Ways for a test to play in the studio, named as they are for the machine in
// machine/playing.tests.
import ../machine/controls { Controls }
import ../machine/listening { samples_in }
import ../machine/machine { Machine }
import ../machine/playing { low_note }
import ../machine/synth { Note }
import ./audio { Frame }
import ./performance { Take }
import ./studio { Studio }

// Gives what the speakers got.
pub fn run_for(edit studio: Studio, samples: Int) -> List<Frame> {
  var block = List.filled(samples * 2, F32(0.0))
  studio.fill(edit block)
  levels = block.map(sample => (F64(sample) * 32_768.0).to_int_clamped())
  List.filled_by(samples, i => Frame { left: levels[i * 2], right: levels[i * 2 + 1] })
}

pub fn hear(edit studio: Studio, time: Duration) -> List<Frame> {
  run_for(edit studio, samples_in(time))
}

pub fn adjust(edit studio: Studio, change: fn(edit Controls)) {
  var controls = studio.machine.controls
  change(edit controls)
  studio.obey(:play(:adjust(controls)))
}

pub fn tap(edit studio: Studio) {
  studio.obey(:play(:press(Note { voice: :skank, pitch: 69 })))
  studio.obey(:play(:release(Note { voice: :skank, pitch: 69 })))
}

// A bass note has been held for one lap at Feedback 0, and Record is off.
pub fn droning() -> Studio {
  var studio = Studio(Machine(Controls { wobble: 0, feedback: 0 }))
  studio.obey(:play(:press(low_note)))
  _ = hear(edit studio, 4800ms)
  adjust(edit studio, (edit it) => it.is_recording = false)
  studio.obey(:play(:release(low_note)))
  studio
}

// Gives what the speakers got from the first press to the end of the fade.
pub fn make_take(edit studio: Studio, time: Duration) -> List<Frame> {
  studio.obey(:press_take)
  heard = hear(edit studio, time)
  studio.obey(:press_take)
  heard + hear(edit studio, 2s)
}

pub fn frames_of(kept: Take) -> List<Frame> { List.filled_by(kept.length(), i => kept.at(i)) }

pub fn unfaded(frames: [Frame]) -> [Frame] { frames[160..frames.size - 64_000] }

pub fn numbers_on(studio: Studio) -> List<Int> { studio.shelf.takes.map(it => it.number) }
