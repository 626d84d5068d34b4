// How the player has set the machine.
import ../rules/tape { full_length, sample_rate }

// `left` and `right` are how loud the head is in each speaker.
pub table HeadName | number: Int | left: F64 | right: F64 {
  one              | 1           | 0.68      | 0.36
  two              | 2           | 0.24      | 0.6
  three            | 3           | 0.42      | 0.34
}

// A playback head stays this many samples clear of the record head, on either side.
pub const clearance = 3200

pub type Distance = Int where clearance <= it <= full_length - clearance

// The nearest distance at which a head fits on a loop of this length.
pub fn fit(distance: Int, length: Int) -> Distance { distance.clamp(clearance, length - clearance) }

pub data HeadSetting { distance: Distance, is_on: Bool = true }

// What the player is doing to the reel.
pub type Hand = off | braking | pushing | holding

// The numbers are percentages. `source` is the head that's fed back to the record head.
pub data Controls {
  speed: Int = 100,
  wobble: Int = 20,
  feedback: Int = 35,
  sustain: Int = 90,
  darkening: Int = 50,
  volume: Int = 80,
  is_running: Bool = true,
  is_recording: Bool = true,
  is_riffing: Bool = false,
  hand: Hand = :off,
  source: HeadName = :one,
  heads: List<HeadSetting> = [
    HeadSetting { distance: 9600 },
    HeadSetting { distance: 24_000 },
    HeadSetting { distance: 38_400 },
  ],
}

pub fn Controls.head(self, name: HeadName) -> edit HeadSetting { @heads[Int(name)] }

// How fast the tape goes by, at the speed that's set.
pub fn Controls.samples_a_second(self) -> Int { sample_rate * @speed / 100 }

pub fn ratio(percent: Int) -> F64 { F64(percent) / 100.0 }
