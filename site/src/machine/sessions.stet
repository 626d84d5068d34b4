// Rules about whole sessions of play. This is only proved, and never runs.
part of machine

// The player gives a command, or lets the machine run for a while.
pub type Event = command(Command) | wait(samples: Size)

fn handles_offcut(event: Event) -> Bool {
  event is :command(:flip | :splice_back | :splice_at(_) | :throw_away | :fresh_tape)
}

// Flipping twice restores the offcut, whatever the player does in between that leaves it on the
// block. That includes asking for another cut.
pub fn flips_restore_offcut(take machine: Machine, between: [Event]) -> Bool {
  require not machine.tape.offcut.is_empty()
  require not between.any(handles_offcut)
  claim result

  offcut = copy machine.tape.offcut
  machine.obey(:flip)
  for event in between {
    match event {
      :command(command) => machine.obey(command)
      :wait(samples) => machine.run_unheard(samples)
    }
  }

  machine.obey(:flip)
  machine.tape.offcut == offcut
}
