// Ways for a test to play the machine.
import ../rules/level { for_speaker }
import ../rules/tape { Stretch }
import ./controls { Controls }
import ./listening { samples_in }
import ./machine { Machine }
import ./synth { Note, Voice }

pub type Speaker = left | right

pub fn hear(edit machine: Machine, time: Duration, speaker: Speaker = :left) -> List<F64> {
  List.filled_by(samples_in(time), _ => {
    (left, right) = machine.next()
    F64(for_speaker(if speaker is :left { left } else { right }))
  })
}

pub fn tap(edit machine: Machine, voice: Voice = :skank) {
  machine.obey(:press(Note { voice, pitch: 69 }))
  machine.obey(:release(Note { voice, pitch: 69 }))
}

pub fn after_a_tap(controls: Controls, voice: Voice = :skank) -> Machine {
  var machine = Machine(controls)
  tap(edit machine, voice)
  machine
}

pub fn adjust(edit machine: Machine, change: fn(edit Controls)) {
  var controls = machine.controls
  change(edit controls)
  machine.obey(:adjust(controls))
}

// As the page opens, but with no wobble or feedback, and only head 1 to be heard.
pub fn one_head() -> Controls {
  var controls = Controls { wobble: 0, feedback: 0 }
  controls.head(:two).is_on = false
  controls.head(:three).is_on = false
  controls
}

// Where the blades are when the page opens, from 2.56 to 3.76 seconds. That's behind every head.
pub const between_blades = Stretch { near: 81_920, far: 120_320 }

pub const low_note = Note { voice: :bass, pitch: 69 }

// A bass note has been held for one lap and has died away, and Record is off.
pub fn drone() -> Machine {
  var machine = Machine(one_head())
  machine.obey(:press(low_note))
  machine.run_unheard(samples_in(4800ms))
  adjust(edit machine, (edit it) => it.is_recording = false)
  machine.obey(:release(low_note))
  machine.run_unheard(samples_in(500ms))
  machine
}

pub fn drone_on_all_heads() -> Machine {
  var machine = drone()
  machine.obey(:adjust(Controls { ..machine.controls, heads: Controls {}.heads }))
  _ = hear(edit machine, 100ms)
  machine
}

pub fn levels_on(machine: Machine) -> List<F64> {
  machine.tape.samples.map(sample => F64(sample.level))
}
