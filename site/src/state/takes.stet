// What the player does with takes.
import ./engine
import ./speakers

// A take that was started in hope of sound is over once there can be none.
pub live running = if speakers.can_sound { engine.overview.running } else { none }

pub fn press() {
  if not speakers.can_sound { return }
  speakers.wake()
  engine.ask(:press_take)
}

task follow_sleep {
  run while speakers.status is :asleep

  engine.ask(:fall_asleep)
}
