// The keyboard shortcuts, which keep clear of the letters that play notes.
import widgets/shortcuts { Command }
import ../machine/controls { HeadName }
import ./dragging
import ./engine
import ./heads
import ./playing
import ./splicing
import ./takes

pub type Action =
  | flip_in_place
  | cut
  | flip
  | splice_back
  | splice_at_blade
  | mute(HeadName)
  | press_take
  | motor
  | record
  | riff

pub const commands: List<Command<Action>> = [
  Command { id: :flip_in_place, label: "Flip in place, between the blades", keys: "z" },
  Command { id: :cut, label: "Cut between the blades", keys: "x" },
  Command { id: :flip, label: "Flip the offcut", keys: "c" },
  Command { id: :splice_back, label: "Splice it back where it was", keys: "v" },
  Command { id: :splice_at_blade, label: "Splice it in at the blade", keys: "b" },
  Command { id: :mute(:one), label: "Mute or unmute head 1", keys: "1" },
  Command { id: :mute(:two), label: "Mute or unmute head 2", keys: "2" },
  Command { id: :mute(:three), label: "Mute or unmute head 3", keys: "3" },
  Command { id: :press_take, label: "Start or end a take", keys: "7" },
  Command { id: :motor, label: "Stop or start the motor", keys: "8" },
  Command { id: :record, label: "Stop or start recording", keys: "9" },
  Command { id: :riff, label: "Stop or start the riff", keys: "0" },
]

// The tape itself refuses a step that doesn't apply, so quick keys needn't wait for a snapshot.
pub fn run(chosen: Action) {
  // Each action sends its own kind of command, once. Take sends the machine none.
  claim engine.send.calls.size == if chosen is :press_take { 0 } else { 1 }
  claim before engine.send(command) {
    match chosen {
      :flip_in_place => command is :flip_in_place(_)
      :cut => command is :cut(_)
      :flip => command is :flip
      :splice_back => command is :splice_back
      :splice_at_blade => command is :splice_at(_)
      else => command is :adjust(_)
    }
  }

  match chosen {
    :flip_in_place => splicing.flip_in_place()
    :cut => {
      // A quick splice may follow before the page has seen the offcut.
      if splicing.can_cut { dragging.let_go_of_second_blade() }
      splicing.cut()
    }
    :flip => engine.send(:flip)
    :splice_back => engine.send(:splice_back)
    :splice_at_blade => splicing.splice_at_blade()
    :mute(name) => heads.toggle(name)
    :press_take => takes.press()
    :motor => engine.adjust((edit it) => it.is_running = not it.is_running)
    :record => engine.adjust((edit it) => it.is_recording = not it.is_recording)
    :riff => playing.toggle_riff()
  }
}
