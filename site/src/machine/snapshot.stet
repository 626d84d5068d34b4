// What the page needs to draw the machine, which is small enough to send back for every frame.
import ../rules/tape { Direction, Ink, Sample, Tape, full_length }
import ./controls { Controls }
import ./machine { Machine }

// A mark stands for this many samples, which is a hundredth of a second.
pub const mark_length = 320

// `grain` is which way round that bit of tape lies, and is none if it has a splice in it.
pub data Mark { peak: Int, ink: Ink, grain: Direction? }

// Where a playback head has really got to, and how loud it is.
pub data Reading { distance: Int, peak: Int = 0 }

// `marks` go round the loop in the order of the tape's samples, and `at` is the tape's own.
pub data Snapshot {
  length: Size,
  at: Int = 0,
  travel: F64 = 0.0,
  speed: F64 = 0.0,
  is_reined_in: Bool = false,
  is_paused: Bool = false,
  heads: List<Reading>,
  marks: List<Mark>,
  offcut: List<Mark> = [],
  offcut_length: Int = 0,
  is_flipped: Bool = false,
  can_undo: Bool = false,
}

pub fn Snapshot.of(machine: Machine) -> Snapshot {
  Snapshot {
    length: machine.tape.length(),
    at: machine.tape.at,
    travel: machine.travel,
    speed: machine.motor.speed,
    is_reined_in: machine.recorder.is_reined_in(),
    is_paused: machine.is_paused(),
    heads: machine.heads.map(head => Reading {
      distance: head.distance.round().to_int_clamped(),
      peak: head.loudness.to_int_clamped(),
    }),
    marks: marks_of(machine.tape, machine.tape.samples, is_loop: true),
    offcut: marks_of(machine.tape, machine.tape.offcut),
    offcut_length: machine.tape.offcut.size,
    is_flipped: machine.tape.is_flipped,
    can_undo: machine.discarded is not :nothing,
  }
}

// While the machine waits, its reel is still and its heads play nothing.
pub fn Snapshot.stand_by(edit self) {
  @speed = 0.0
  for edit head in @heads { head.peak = 0 }
}

pub fn Snapshot.blank(controls: Controls) -> Snapshot {
  marks = List.filled(full_length / mark_length, Mark { peak: 0, ink: Ink {}, grain: :forward })
  heads = controls.heads.map(head => Reading { distance: head.distance })
  Snapshot { length: full_length, heads, marks }
}

// How far the middle of a mark is from the record head.
pub fn Snapshot.distance_of(self, index: Int) -> Int {
  (@at - index * mark_length - mark_length / 2).floor_mod(@length)
}

fn marks_of(tape: Tape, samples: [Sample], is_loop: Bool = false) -> List<Mark> {
  List.filled_by(samples.size.ceil_div(mark_length), index => {
    start = index * mark_length
    end = min(start + mark_length, samples.size)
    loudest = loudest_of(samples[start..end])
    Mark {
      peak: loudest.level.abs(),
      ink: loudest.ink(),
      grain: if is_loop {
        tape.grain(tape.at - end, tape.at - start)
      } else {
        tape.offcut_grain(start, min(end, samples.size - 1))
      },
    }
  })
}

// This runs on the audio thread, so it saves time by looking at only every fifth sample.
fn loudest_of(samples: [Sample]) -> read Sample {
  var best = 0
  for i in 0..samples.size by 5 {
    if samples[i].level.abs() > samples[best].level.abs() { best = i }
  }

  samples[best]
}
