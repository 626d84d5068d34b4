// What the player does with takes.
import router
import ./downloads
import ./engine
import ./speakers

// A take that was started in hope of sound is over once there can be none.
pub live running = if speakers.can_sound { engine.overview.running } else { none }

pub fn press() {
  if not speakers.can_sound { return }
  speakers.wake()
  engine.ask(:press_take)
}

pub fn save(number: Int) { engine.ask(:save(number)) }

task guard_leaving {
  run while @running is not none
    or engine.overview.labels.any(label => not downloads.saved.has(label.number))

  await router.ask_before_leaving("Leave, and lose the takes that aren't saved?")
}

task follow_sleep {
  run while speakers.status is :asleep

  engine.ask(:fall_asleep)
}
