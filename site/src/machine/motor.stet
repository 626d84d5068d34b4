// The motor that turns the reel, and the hand that fights it. A speed of 1 is normal.
import math { tau }
import ./controls { Controls, ratio }
import ./easing { eased, tick }

pub const top_speed = 6.0

// A held reel follows the hand this many seconds behind, which smooths the pointer's jumps.
const hand_lag = 0.06

// A reel that's stopping stops dead at this speed, or it would creep on while it looked still.
const creep = 0.01

// `drive` is the motor's own speed, and `grip` is how much the hand has taken over from it.
// `slack` is how many samples the hand has turned that the reel has yet to follow.
pub type Motor {
  pub readonly speed: F64 = 1.0,
  drive: F64 = 1.0,
  grip: F64 = 0.0,
  slack: F64 = 0.0,
  seconds: F64 = 0.0,
}

pub fn Motor.new() -> Motor { Motor {} }

pub fn Motor.turn_by_hand(edit self, samples: F64) { @slack += samples }

pub fn Motor.advance(edit self, controls: Controls) {
  @seconds += tick
  @drive = eased(@drive, wanted_speed(controls), 0.16)
  @grip = eased(@grip, if controls.hand is :holding { 1.0 } else { 0.0 }, 0.13)
  if wanted_speed(controls) == 0.0 and @drive.abs() < creep { @drive = 0.0 }
  if controls.hand is :holding and @grip > 1.0 - creep { @grip = 1.0 }

  pull = (@slack * tick / hand_lag).clamp(-top_speed, top_speed)
  @slack -= pull
  driven = @drive * (1.0 + ratio(controls.wobble) * wobble(@seconds))
  @speed = eased(@speed, driven + (pull - driven) * @grip, 0.015)
}

fn wanted_speed(controls: Controls) -> F64 {
  speed = if controls.is_running { ratio(controls.speed) } else { 0.0 }
  match controls.hand {
    :braking => speed - 0.5
    :pushing => speed + 0.5
    :off | :holding => speed
  }
}

// A slow wow, with a quick flutter on top.
fn wobble(seconds: F64) -> F64 {
  0.014 * (seconds * 0.57 * tau).sin() + 0.005 * (seconds * 6.1 * tau).sin()
}
