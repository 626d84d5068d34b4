// What the player does with takes.
import router
import ./downloads
import ./engine
import ./speakers
import ./splicing { undo_time }

// The take that was last discarded, until the time to undo that is up.
var discarded: Int? = none

pub live undoable = if @discarded == engine.overview.discarded { @discarded } else { none }

// A take that was started in hope of sound is over once there can be none.
pub live running = if speakers.can_sound { engine.overview.running } else { none }

pub live can_listen = speakers.can_sound and @running is none

pub fn press() {
  if not speakers.can_sound { return }
  speakers.wake()
  engine.ask(:press_take)
}

pub fn listen(number: Int) {
  speakers.wake()
  engine.ask(:listen(number))
}

// The studio stops by itself when the machine is changed. A control that may change nothing there
// calls this.
pub fn stop_listening() { engine.ask(:stop_listening) }

pub fn save(number: Int) { engine.ask(:save(number)) }

pub action discard(number: Int) {
  restart if running

  engine.ask(:discard(number))
  @discarded = number
  await sleep(undo_time)
  @discarded = none
}

pub fn undo() { engine.ask(:undo_discard) }

task guard_leaving {
  run while @running is not none
    or engine.overview.labels.any(label => not downloads.saved.has(label.number))

  await router.ask_before_leaving("Leave, and lose the takes that aren't saved?")
}

task follow_sleep {
  run while speakers.status is :asleep

  engine.ask(:fall_asleep)
}
