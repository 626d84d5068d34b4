// The keyboard's synthesizer, which makes one sample at a time.
import math { tau }
import ./easing { tick }

// The times are in seconds. A held note falls toward `sustain`, by about two thirds in `decay`.
pub table Voice | label: Str | attack: F64 | decay: F64 | sustain: F64 | release: F64 {
  melodica      | "Melodica" | 0.012       | 0.2        | 0.55         | 0.045
  skank         | "Skank"    | 0.003       | 0.07       | 0.12         | 0.035
  bell          | "Bell"     | 0.002       | 0.4        | 0.0          | 0.28
  bass          | "Bass"     | 0.006       | 0.3        | 0.6          | 0.05
  siren         | "Siren"    | 0.005       | 0.3        | 0.6          | 0.06
}

// A MIDI note number, in which 60 is middle C.
pub type Pitch = Int where 0 <= it <= 127

pub data Note { voice: Voice, pitch: Pitch }

const loudness = 7500.0
const most_tones = 12

// A tap whose press and release arrive together still sounds for this many seconds.
const shortest_note = 0.06

// A note that's sounding. `cycles` counts the turns of its wave, and `age` is in seconds.
// It starts to fade once it's no longer held and is `length` seconds old.
type Tone {
  note: Note,
  hertz: F64,
  cycles: F64 = 0.0,
  age: F64 = 0.0,
  level: F64 = 0.0,
  length: F64,
  is_held: Bool,
}

fn Tone.next(edit self) -> F64 {
  voice = @note.voice
  @age += tick
  @cycles += @hertz * tick * if voice is :siren { wail(@age) } else { 1.0 }
  @level += tick
    * if @age <= voice.attack {
      1.0 / voice.attack
    } else if @is_held or @age < @length {
      (voice.sustain - @level) / voice.decay
    } else {
      -@level / voice.release
    }

  @level * wave(voice, @cycles * tau, @level)
}

fn Tone.is_over(self) -> Bool { @age > shortest_note and @level < 0.001 }

// The siren sweeps up by a fifth and back, five times a second.
fn wail(age: F64) -> F64 { 1.25 - 0.25 * (age * 5.0 * tau).cos() }

// Each voice is a sine that another bends. A louder note is bent more, and so is brighter.
fn wave(voice: Voice, angle: F64, level: F64) -> F64 {
  match voice {
    :melodica => 0.7 * bent(angle, 1.0, 1.2 + level) + 0.3 * bent(angle * 1.003, 3.0, 1.1)
    :skank => 0.45 * minor_chord.sum(ratio => bent(angle * ratio, 2.0, 0.7 + 1.5 * level))
    :bell => bent(angle, 3.5, 2.0 * level)
    :bass => 1.3 * bent(angle / 4.0, 1.0, 0.55 + 0.4 * level)
    :siren => 0.7 * bent(angle * 2.0, 2.0, 0.9)
  }
}

const minor_chord = [1.0, 1.1892, 1.4983]

fn bent(angle: F64, ratio: F64, depth: F64) -> F64 { (angle + depth * (angle * ratio).sin()).sin() }

// `loudest` is the pitch of the strongest tone, which gives the marks their color.
pub type Synth { tones: List<Tone> = [], pub readonly loudest: Pitch = 60 }

pub fn Synth.new() -> Synth { Synth {} }

pub fn Synth.press(edit self, note: Note) {
  @release(note)
  @start(note, shortest_note, is_held: true)
}

// Plays a note that ends by itself, and leaves alone any key that's down.
pub fn Synth.strike(edit self, note: Note, seconds: F64) { @start(note, seconds) }

fn Synth.start(edit self, note: Note, length: F64, is_held: Bool = false) {
  if @tones.size == most_tones {
    @tones.remove(@tones.find_where(tone => not tone.is_held) else 0)
  }

  @tones.push(Tone { note, length, is_held, hertz: 440.0 * (F64(note.pitch - 69) / 12.0).exp2() })
}

pub fn Synth.release(edit self, note: Note) {
  for edit tone in @tones {
    if tone.note == note { tone.is_held = false }
  }
}

pub fn Synth.next(edit self) -> F64 {
  var sum = 0.0
  for edit tone in @tones { sum += tone.next() }
  if @tones.find_max_by(tone => tone.level) is some(i) { @loudest = @tones[i].note.pitch }
  if @tones.any(Tone.is_over) { @tones.retain(tone => not tone.is_over()) }
  sum * loudness
}
