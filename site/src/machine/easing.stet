// Smooths a value a sample at a time, so that a sudden change doesn't click.
import ../rules/tape { sample_rate }

// One sample's time, in seconds.
pub const tick = 1.0 / F64(sample_rate)

// The value gets about two thirds of the way to its target in `seconds`, and arrives in the end.
pub fn eased(value: F64, target: F64, seconds: F64) -> F64 {
  gap = target - value
  if gap.abs() < 1e-6 { target } else { value + gap * tick / seconds }
}

// The value moves toward its target by at most `stride`, so it arrives at a known time.
pub fn ramped(value: F64, target: F64, stride: F64) -> F64 {
  claim if value == target { result == target }

  if target > value {
    min(value + stride, target)
  } else if target < value {
    max(value - stride, target)
  } else {
    target
  }
}
