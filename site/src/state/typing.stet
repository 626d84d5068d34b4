// What the computer's keyboard does.
import ../drawing/keys { key_for }
import ../machine/controls { Hand }
import ./actions { Action }
import ./dragging
import ./playing
import ./reel

// These are the keys that have < and > on them.
table lean_for(code: Str) -> Hand? {
  "Comma"  => :braking
  "Period" => :pushing
  else     => none
}

// Shortcuts go by a key's place, as notes do, so that no layout puts the two on one key. Shift
// makes no difference, since it may be down for < or >.
fn is_key(event: KeyEvent, cap: Str) -> Bool {
  if cap.bytes is not ['0'..='9'] { return event.code == "Key{cap.upper_ascii()}" }
  event.code == "Digit{cap}" or (event.code == "Numpad{cap}" and event.key == cap)
}

// Where each shortcut is on a US keyboard.
spec fn is_place_of(chosen: Action, code: Str) -> Bool {
  match chosen {
    :flip_in_place => code == "KeyZ"
    :cut => code == "KeyX"
    :flip => code == "KeyC"
    :splice_back => code == "KeyV"
    :splice_at_blade => code == "KeyB"
    else => code.starts_with("Digit") or code.starts_with("Numpad")
  }
}

pub fn key_down(event: KeyEvent) {
  // A piano key or a key that's repeating is never a shortcut.
  claim if event.repeat or key_for(event.code) is not none { actions.run never called }

  // A shortcut answers only at its own place, whatever any key types.
  claim before actions.run(chosen) { is_place_of(chosen, event.code) }

  // A Mac doesn't report the keys that are let go while Command is down.
  if event.meta { let_go() }
  if event.ctrl or event.meta or event.alt { return }

  if key_for(event.code) is some(key) {
    event.prevent_default()
    if not event.repeat { playing.press(:typing(key), key) }
  } else if lean_for(event.code) is some(lean) {
    reel.set_leaning(lean, true)
  } else if not event.repeat
      and actions.commands.first_where(command => is_key(event, command.keys)) is some(command) {
    event.prevent_default()
    actions.run(command.id)
  }
}

pub fn key_up(event: KeyEvent) {
  if key_for(event.code) is some(key) { playing.lift(:typing(key)) }
  if lean_for(event.code) is some(lean) { reel.set_leaning(lean, false) }
}

// A key that's let go in another window is never reported.
task let_go_on_leaving {
  loop {
    await Window.wait_for(["blur"])
    let_go()
  }
}

pub fn let_go_of_keys() {
  playing.lift_typed()
  reel.stop_leaning()
}

fn let_go() {
  playing.lift_all()
  dragging.let_go_of_all()
  reel.stop_leaning()
}
