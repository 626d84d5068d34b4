// The blades, and what can be done with them just now.
import ../drawing/blades { Blade, Blades }
import ../rules/tape { can_spare }
import ./engine
import ./takes

pub const undo_time = 30s

pub table Discard | notice: Str {
  tape            | "Tape discarded"
  offcut          | "Offcut discarded"
}

var blades = Blades()

// What the player last discarded, until the time to undo that is up.
var discard: Discard? = none

pub live stretch = @blades.stretch(engine.seen.length)
pub live has_offcut = not engine.seen.offcut.is_empty()
pub live can_cut = not @has_offcut and can_spare(engine.seen.length, @stretch)
pub live undoable = if engine.seen.can_undo { @discard } else { none }

pub fn distance(blade: Blade) -> Int {
  if blade is :first { @stretch.near } else { @stretch.far }
}

pub fn move_blade(blade: Blade, to: Int) {
  takes.stop_listening()
  @blades.move(blade, to, engine.seen.length)
}

pub fn cut() { engine.send(:cut(@stretch)) }

pub fn flip_in_place() { engine.send(:flip_in_place(@stretch)) }

// Only the first blade is on the deck while there's an offcut.
pub fn splice_at_blade() { engine.send(:splice_at(@stretch.near)) }

pub fn throw_away() {
  claim before engine.send(command) { command is :throw_away }

  engine.send(:throw_away)
  allow_undo(:offcut)
}

pub fn start_afresh() {
  claim before engine.send(command) { command is :fresh_tape }

  engine.send(:fresh_tape)
  allow_undo(:tape)
}

action allow_undo(latest: Discard) {
  restart if running

  @discard = latest
  await sleep(undo_time)
  @discard = none
}

pub fn undo() {
  claim before engine.send(command) { command is :undo }

  engine.send(:undo)
  @discard = none
}
