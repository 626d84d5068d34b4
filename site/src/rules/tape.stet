// A loop of tape, which moves past a record head.
import ./level { Level }

// At normal speed, this many samples pass a head each second.
pub const sample_rate = 32_000

// A fresh loop lasts 4.8 seconds, which is two bars at 100 beats a minute.
pub const full_length = 153_600

// A loop of less than 2.7 seconds wouldn't fit round the two wheels.
pub const least_length = 86_400

// What a sample's mark looks like: which note is loudest in it, and how often it has been copied.
pub data Ink { note: Int = 0, age: Int = 0 }

// `serial` is the sample's place on the fresh loop, and stays with it wherever it's spliced.
pub data Sample { level: Level = 0, ink: Ink = Ink {}, serial: Int }

// `at` is the sample that's under the record head. It goes up as the tape runs forward.
pub type Tape { pub readonly samples: List<Sample>, pub readonly at: Int }
  claim 0 <= @at < @samples.size
  claim least_length <= @samples.size <= full_length

pub fn Tape.new() -> Tape {
  Tape { samples: List.filled_by(full_length, serial => Sample { serial }), at: 0 }
}

pub fn Tape.length(self) -> Int { @samples.size }

// The sample that has traveled `distance` samples since it passed the record head.
pub fn Tape.beneath(self, distance: Int) -> read Sample {
  @samples[(@at - distance).floor_mod(@length())]
}

pub type Direction = forward | backward

// Moves the tape by one sample.
pub fn Tape.step(edit self, direction: Direction) {
  spec moved = if direction is :forward { 1 } else { -1 }
  claim identical(self, Tape { ..old self, at: @at })
  claim every distance in 1..@length() - 1 {
    @beneath(distance + moved) == (old self).beneath(distance)
  }

  last = @length() - 1
  @at = match direction {
    :forward => if @at == last { 0 } else { @at + 1 }
    :backward => if @at == 0 { last } else { @at - 1 }
  }
}

// Records over the sample that's under the record head, and no other.
pub fn Tape.record(edit self, level: Level, ink: Ink) {
  claim @at == old @at and @length() == old @length()
  claim @beneath(0) == Sample { level, ink, serial: old @beneath(0).serial }
  claim every i in 0..@length() { i == @at or @samples[i] == (old @samples)[i] }

  // Writing a field at a time leaves no garbage for the audio thread to collect.
  edit sample = @samples[@at]
  sample.level = level
  sample.ink.note = ink.note
  sample.ink.age = ink.age
}
