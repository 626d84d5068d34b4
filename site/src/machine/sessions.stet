// Rules about whole sessions of play. This is only proved, and never runs.
part of machine

// The player gives a command, or lets the machine run for a while.
pub type Event = command(Command) | wait(samples: Size)

fn Machine.undergo(edit self, event: Event) {
  claim asks_to_discard_or_undo(event) or @has_kept_every_bit_since(old self)
  claim asks_to_cut_or_swap(event) or @has_kept_lap_and_undo_since(old self)

  match event {
    :command(command) => @obey(command)
    :wait(samples) => @run_unheard(samples)
  }
}

fn handles_offcut(event: Event) -> Bool {
  event is :command(:flip | :splice_back | :splice_at(_) | :throw_away | :fresh_tape | :undo)
}

// Flipping twice restores the offcut, whatever the player does in between that leaves it on the
// block. That includes asking for another cut.
pub fn flips_restore_offcut(take machine: Machine, between: [Event]) -> Bool {
  require not machine.tape.offcut.is_empty() and not machine.is_editing()
  require not between.any(handles_offcut)
  claim result

  offcut = copy machine.tape.offcut
  machine.obey(:flip)
  for event in between {
    invariant machine.tape.offcut == offcut.reversed() and not machine.is_editing()

    machine.undergo(event)
  }

  machine.obey(:flip)
  machine.tape.offcut == offcut
}

fn discards_or_undoes(command: Command) -> Bool { command is :throw_away | :fresh_tape | :undo }

fn asks_to_discard_or_undo(event: Event) -> Bool {
  event is :command(command) and discards_or_undoes(command)
}

spec fn serials(tape: Tape) -> [Int] { (tape.samples + tape.offcut).map(sample => sample.serial) }

spec fn Machine.has_kept_every_bit_since(self, before: Machine) -> Bool {
  before.waiting.any(discards_or_undoes)
    or (not @waiting.any(discards_or_undoes)
      and is_permutation(serials(@tape), serials(before.tape)))
}

// Until the player throws some away, no bit of tape is lost or doubled, though the machine runs and
// records between the edits.
pub fn keeps_every_bit(edit machine: Machine, events: [Event]) {
  require not events.any(asks_to_discard_or_undo) and not machine.waiting.any(discards_or_undoes)
  claim is_permutation(serials(machine.tape), serials(old machine.tape))

  for event in events { machine.undergo(event) }
}

fn works_held_reel(event: Event) -> Bool {
  event is :wait(_) | :command(:turn_reel(_) | :press(_) | :release(_))
}

// Once recording has paused, no winding of the reel changes any sample, whatever is played.
pub fn winding_changes_nothing(edit machine: Machine, events: [Event]) {
  require machine.is_paused() and machine.controls.hand is :holding and not machine.is_editing()
  require events.all(works_held_reel)
  claim machine.tape.samples == old machine.tape.samples

  for event in events {
    invariant machine.is_only_playing() and not machine.is_editing()

    machine.undergo(event)
  }
}

// While the block is empty, only these can change the lap, or what Undo would bring back.
fn cuts_or_swaps_tape(command: Command) -> Bool { command is :cut(_) | :fresh_tape | :undo }

fn asks_to_cut_or_swap(event: Event) -> Bool {
  event is :command(command) and cuts_or_swaps_tape(command)
}

fn flips_in_place(event: Event) -> Bool { event is :command(:flip_in_place(_)) }

// There's no offcut to splice in or throw away, and no edit is waiting that could change the lap.
spec fn Machine.has_steady_lap(self) -> Bool {
  @tape.offcut.is_empty() and not @waiting.any(cuts_or_swaps_tape)
}

spec fn Machine.has_kept_lap_and_undo_since(self, before: Machine) -> Bool {
  if before.has_steady_lap() {
    @has_steady_lap()
      and @tape.length() == before.tape.length()
      and @tape.is_flipped == before.tape.is_flipped
      and identical(@discarded, before.discarded)
  }
}

// However often the player flips in place, the lap is as long at any moment as it was at the start.
pub fn flipping_keeps_the_lap(edit machine: Machine, events: [Event]) {
  require not events.any(asks_to_cut_or_swap)
    and not machine.is_editing()
    and machine.tape.offcut.is_empty()
  claim machine.tape.length() == old machine.tape.length()

  for event in events { machine.undergo(event) }
}

// Undoing Fresh tape brings back the very same tape, whatever is played or pressed in between.
pub fn undo_restores_tape(edit machine: Machine, between: [Event]) {
  require not between.any(asks_to_cut_or_swap) and not machine.is_editing()
  claim identical(machine.tape, old machine.tape)

  machine.carry_out(:fresh_tape)
  machine.await_undo(between)
  machine.carry_out(:undo)
}

// Undoing Throw away brings back the offcut, the same way round. The loop has only run on, unless
// the player has flipped some of it in place.
pub fn undo_restores_offcut(edit machine: Machine, between: [Event]) {
  require not between.any(asks_to_cut_or_swap) and not machine.is_editing()
  require not machine.tape.offcut.is_empty()
  claim machine.tape.offcut == old machine.tape.offcut
  claim machine.tape.is_flipped == old machine.tape.is_flipped
  claim between.any(flips_in_place) or machine.tape.has_only_run_since(old machine.tape)

  machine.carry_out(:throw_away)
  machine.await_undo(between)
  machine.carry_out(:undo)
}

fn Machine.await_undo(edit self, events: [Event]) {
  proved require not events.any(asks_to_cut_or_swap)
    and not @is_editing()
    and @tape.offcut.is_empty()
  claim @has_kept_lap_and_undo_since(old self)
  claim events.any(flips_in_place) or @tape.has_only_run_since(old @tape)

  for i, event in events {
    invariant events[..i].any(flips_in_place)
      or (not @is_editing() and @tape.has_only_run_since(old @tape))

    @undergo(event)
  }
}
