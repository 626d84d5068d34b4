// Which keys are down, and what's holding each one.
import ../drawing/keys { Key }
import ../machine/synth { Note, Voice }
import ./engine
import ./takes

pub type Finger = typing(Key) | pointer(id: Int)

pub var voice = Voice.melodica

// A note keeps the voice that it began with, so that it's the one released.
var held = Map<Finger, Note>()

// The riff that the page opens with gives way to the player's first note.
var is_demo = true

pub fn choose_voice(chosen: Voice) {
  takes.stop_listening()
  @voice = chosen
}

pub fn toggle_riff() {
  @is_demo = false
  engine.adjust((edit it) => it.is_riffing = not it.is_riffing)
}

pub fn is_down(key: Key) -> Bool { @held.any((_, note) => note.pitch == key.pitch) }

pub fn press(finger: Finger, key: Key) {
  claim before engine.send(command) { command is :adjust(_) | :press(_) | :release(_) }

  if @is_demo { toggle_riff() }
  lift(finger)
  note = Note { voice: @voice, pitch: key.pitch }
  @held[finger] = note
  engine.send(:press(note))
}

// A finger that's down plays each key that it slides onto.
pub fn slide(finger: Finger, key: Key) {
  if @held.get(finger) is some(note) and note.pitch != key.pitch { press(finger, key) }
}

pub fn lift(finger: Finger) {
  claim before engine.send(command) { command is :release(_) }

  note = @held.swap_remove(finger) else return
  if not @held.any((_, other) => other == note) { engine.send(:release(note)) }
}

pub fn lift_typed() {
  for finger in @held.keys() {
    if finger is :typing(_) { lift(finger) }
  }
}

pub fn lift_all() {
  for finger in @held.keys() { lift(finger) }
}
