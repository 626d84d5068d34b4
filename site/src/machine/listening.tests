// Ways for a test to measure a sound.
import ../rules/tape { sample_rate }

pub fn samples_in(time: Duration) -> Int { time.ms() * sample_rate / 1000 }

pub fn peak(sound: [F64]) -> F64 { sound.map(F64.abs).max() else panic("there's no sound") }

// How many times a second the wave rises through zero.
pub fn hertz(sound: [F64]) -> F64 {
  var rises = 0
  for i in 1..sound.size {
    if sound[i - 1] < 0.0 and sound[i] >= 0.0 { rises += 1 }
  }

  F64(rises * sample_rate) / F64(sound.size)
}

// How fast the wave moves for its size, which is higher for a sound with more treble.
pub fn brightness(sound: [F64]) -> F64 {
  var movement = 0.0
  for i in 1..sound.size { movement += (sound[i] - sound[i - 1]).abs() }
  movement / sound.sum(F64.abs)
}

// The biggest step from one sample to the next. In a low note, a big one is a click.
pub fn biggest_step(sound: [F64]) -> F64 {
  peak(List.filled_by(sound.size - 1, i => sound[i + 1] - sound[i]))
}

// The same for a file that's played as a loop, so that its last sample comes before its first.
pub fn biggest_jump(file: [F64]) -> F64 { biggest_step(file.list() + [file[0]]) }
