// Rules about whole sessions of play. This is only proved, and never runs.
part of machine

// The player gives a command, or lets the machine run for a while.
pub type Event = command(Command) | wait(samples: Size)

fn Machine.undergo(edit self, event: Event) {
  claim asks_to_throw_away(event) or @has_kept_every_bit_since(old self)

  match event {
    :command(command) => @obey(command)
    :wait(samples) => @run_unheard(samples)
  }
}

fn handles_offcut(event: Event) -> Bool {
  event is :command(:flip | :splice_back | :splice_at(_) | :throw_away | :fresh_tape)
}

// Flipping twice restores the offcut, whatever the player does in between that leaves it on the
// block. That includes asking for another cut.
pub fn flips_restore_offcut(take machine: Machine, between: [Event]) -> Bool {
  require not machine.tape.offcut.is_empty() and not machine.is_editing()
  require not between.any(handles_offcut)
  claim result

  offcut = copy machine.tape.offcut
  machine.obey(:flip)
  for event in between {
    invariant machine.tape.offcut == offcut.reversed() and not machine.is_editing()

    machine.undergo(event)
  }

  machine.obey(:flip)
  machine.tape.offcut == offcut
}

fn throws_tape_away(command: Command) -> Bool { command is :throw_away | :fresh_tape }

fn asks_to_throw_away(event: Event) -> Bool {
  event is :command(command) and throws_tape_away(command)
}

spec fn serials(tape: Tape) -> [Int] { (tape.samples + tape.offcut).map(sample => sample.serial) }

spec fn Machine.has_kept_every_bit_since(self, before: Machine) -> Bool {
  before.waiting.any(throws_tape_away)
    or (not @waiting.any(throws_tape_away) and is_permutation(serials(@tape), serials(before.tape)))
}

// Until the player throws some away, no bit of tape is lost or doubled, though the machine runs and
// records between the edits.
pub fn keeps_every_bit(edit machine: Machine, events: [Event]) {
  require not events.any(asks_to_throw_away) and not machine.waiting.any(throws_tape_away)
  claim is_permutation(serials(machine.tape), serials(old machine.tape))

  for event in events { machine.undergo(event) }
}

fn works_held_reel(event: Event) -> Bool {
  event is :wait(_) | :command(:turn_reel(_) | :press(_) | :release(_))
}

// Once recording has paused, no winding of the reel changes any sample, whatever is played.
pub fn winding_changes_nothing(edit machine: Machine, events: [Event]) {
  require machine.is_paused() and machine.controls.hand is :holding and not machine.is_editing()
  require events.all(works_held_reel)
  claim machine.tape.samples == old machine.tape.samples

  for event in events {
    invariant machine.is_only_playing() and not machine.is_editing()

    machine.undergo(event)
  }
}
