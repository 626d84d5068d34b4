// How loud a sample may be, and the limiter that keeps it so.

// The loudest sample that a sound card can play.
const full_scale = 32_768

// Half of full scale, which is 6 dB short of clipping.
pub const safe_level = 16_384

// The tape and the speakers take only Levels, so nothing louder can reach either.
pub type Level = Int where -safe_level <= it <= safe_level

// The browser takes samples from -1 to 1.
pub fn for_speaker(level: Level) -> F32 {
  claim result.abs() <= 0.5

  F32(level) / F32(full_scale)
}

// A signal on its way to a limiter. The bound is far beyond any mix, and only keeps sums in range.
pub type Signal = Int where -loudest_signal <= it <= loudest_signal
const loudest_signal = 1_000_000_000

// Rounding toward zero lets a faint echo die away, where rounding to the nearest would keep it.
pub fn to_signal(value: F64) -> Signal { value.to_int_clamped(-loudest_signal, loudest_signal) }

// A limiter's peak falls by one part in this many for each sample.
const release_samples = 4096

// Turns a signal down on the very sample that would be too loud, and then eases it back up.
pub type Limiter { pub readonly peak: Int }
  claim safe_level <= @peak <= loudest_signal

pub fn Limiter.new() -> Limiter { Limiter { peak: safe_level } }

pub fn Limiter.is_working(self) -> Bool { @peak > safe_level }

pub fn Limiter.rein(edit self, signal: Signal) -> Level {
  // So the result is proved to be a Level, and isn't merely checked.
  claim never panics

  // It never boosts a signal or turns it upside down.
  claim 0 <= result <= signal or signal <= result <= 0

  // A limiter at rest leaves a safe signal alone, and a new peak comes out at just the safe level.
  claim if not old @is_working() and signal.abs() <= safe_level {
    result == signal and not @is_working()
  }

  claim if signal.abs() >= old @peak { result.abs() == safe_level }

  @peak = max(max(@peak - @peak / release_samples, signal.abs()), safe_level)
  size = signal.abs() * safe_level / @peak
  if signal < 0 { -size } else { size }
}
