// The whole instrument. It's a plain value, so it runs the same on the audio thread as in a test.
import ../rules/level { Level }
import ../rules/tape { Ink, Scrap, Stretch, Tape, can_spare, full_length }
import ./controls { Controls, clearance }
import ./head { Head }
import ./motor { Motor }
import ./recorder { Recorder }
import ./mixer { Mixer }
import ./riff { Riff }
import ./synth { Note, Synth }

part sessions

// What Undo would bring back.
pub type Discarded = nothing | tape(Tape) | offcut(Scrap)

// `phase` is how far the tape is past its last whole step, from 0 up to 1.
// `travel` is how many samples the reel has turned in all.
// `waiting` has the edits that will be made, in order, as soon as the heads have lifted.
pub type Machine {
  pub readonly controls: Controls,
  pub readonly tape: Tape = Tape(),
  pub readonly discarded: Discarded = :nothing,
  pub readonly synth: Synth = Synth(),
  pub readonly motor: Motor = Motor(),
  pub readonly recorder: Recorder = Recorder(),
  pub readonly heads: List<Head>,
  pub readonly mixer: Mixer = Mixer(),
  pub readonly travel: F64 = 0.0,
  phase: F64 = 0.0,
  waiting: List<Command> = [],
  riff: Riff = Riff(),
}
  claim if @discarded is :offcut(scrap) {
    @tape.offcut.is_empty() and @tape.length() + scrap.samples.size <= full_length
  }

pub fn Machine.new(controls: Controls) -> Machine {
  Machine { controls, heads: controls.heads.map(Head.new) }
}

pub type Command =
  | adjust(Controls)
  | press(Note)
  | release(Note)
  | turn_reel(samples: F64)
  | cut(Stretch)
  | flip
  | flip_in_place(Stretch)
  | splice_back
  | splice_at(distance: Int)
  | throw_away
  | fresh_tape
  | undo

fn is_edit(command: Command) -> Bool {
  command is not :adjust(_) | :press(_) | :release(_) | :turn_reel(_)
}

// An edit waits if it would click, or if another is waiting. All else is done at once.
pub fn Machine.obey(edit self, command: Command) {
  // No command is dropped, and no edit overtakes another.
  claim if identical(@waiting, old @waiting) {
    @has_carried_out(command, old self) and not (is_edit(command) and @is_editing())
  } else {
    is_edit(command)
      and identical(@waiting[..], old @waiting + [command])
      and identical(@tape, old @tape)
  }

  // A flip in place that doesn't wait changes nothing that a head is playing, or is about to.
  claim if command is :flip_in_place(_) {
    every head in @heads {
      every place in 0..@tape.length() {
        not head.is_within(3000, place) or @tape.beneath(place) == (old @tape).beneath(place)
      }
    }
  }

  if is_edit(command) and (@is_editing() or @would_click(command)) {
    @waiting.push(command)
  } else {
    @carry_out(command)
  }
}

pub fn Machine.is_editing(self) -> Bool { not @waiting.is_empty() }

fn Machine.would_click(self, command: Command) -> Bool {
  has_offcut = not @tape.offcut.is_empty()
  match command {
    :cut(stretch) => @tape.can_cut(stretch) and @has_head_past(stretch.near)
    :flip_in_place(stretch) =>
      @tape.can_flip_in_place(stretch) and @heads.any(head => head.is_close_to(stretch))
    :splice_back => has_offcut and @has_head_past(@tape.at + 1)
    :splice_at(distance) => has_offcut and @has_head_past(distance)
    :fresh_tape => true
    :undo => @discarded is :tape(_)
    else => false
  }
}

// A cut or a splice shifts all the tape past it, and a cut may push back a head that's just short
// of it.
fn Machine.has_head_past(self, distance: Int) -> Bool {
  @heads.any(head => F64(distance) < head.distance + F64(clearance))
}

// The record head fades out for this, or a tape that Undo brought back would have a step in it.
fn Machine.is_changing_tape(self) -> Bool { @waiting.any(command => command is :fresh_tape) }

fn Machine.make_waiting_edits(edit self) {
  claim @has_kept_every_bit_since(old self) and @has_kept_lap_and_undo_since(old self)
  claim if not old @is_editing() { identical(self, old self) }

  // The tape never shifts under a head that can be heard.
  claim identical(@tape, old @tape) or every head in old @heads { head.level == 0 }

  if not @is_editing() or not @heads.all(Head.is_lifted) { return }
  if @is_changing_tape() and not @recorder.is_faded_out() { return }
  for command in @waiting.take() { @carry_out(command) }
}

// Each edit does just its own job, and no other command touches the tape at all.
spec fn Machine.has_carried_out(self, command: Command, earlier: Machine) -> Bool {
  before = earlier.tape
  match command {
    :cut(stretch) if before.offcut.is_empty() and can_spare(before.length(), stretch) =>
      @tape.is_cut_from(before, stretch)
    :flip => @tape.has_loop_of(before) and @tape.offcut == before.offcut.reversed()
    :flip_in_place(stretch)
      if before.offcut.is_empty() and 0 < stretch.near < stretch.far <= before.length() =>
        @tape.is_flipped_from(before, stretch) and @tape.offcut.is_empty()
    :splice_back => @tape.samples == before.samples + before.offcut
      and @tape.at == before.at
      and @tape.offcut.is_empty()
    :splice_at(distance) => @tape.is_spliced_from(before, min(distance, before.length()))
    :throw_away => @tape.has_loop_of(before) and @tape.offcut.is_empty()
    :fresh_tape => @tape.is_fresh()
    :undo => match earlier.discarded {
      :tape(kept) => identical(@tape, kept)
      :offcut(scrap) => @tape.has_loop_of(before) and @tape.offcut == scrap.samples
      :nothing => identical(@tape, before)
    }
    else => identical(@tape, before)
  }
}

fn Machine.carry_out(edit self, command: Command) {
  // Whatever the player does, and in whatever order, no other command loses or adds any tape.
  claim discards_or_undoes(command)
    or is_permutation(@tape.samples + @tape.offcut, old @tape.samples + old @tape.offcut)
  claim @has_carried_out(command, old self) and identical(@waiting, old @waiting)

  // Undo never brings anything back twice.
  claim if command is :undo { @discarded is :nothing }

  match command {
    :adjust(controls) => {
      if not controls.is_riffing { @riff = Riff() }
      @controls = controls
    }
    :press(note) => @synth.press(note)
    :release(note) => @synth.release(note)
    :turn_reel(samples) => @motor.turn_by_hand(samples)
    :cut(stretch) => {
      if @tape.can_cut(stretch) { @discarded = :nothing }
      @tape.cut(stretch)
    }
    :flip => @tape.flip()
    :flip_in_place(stretch) => @tape.flip_in_place(stretch, keeps_join: @discarded is :offcut(_))
    :splice_back => @tape.splice_back()

    // The page may not have heard yet that a cut has shortened the loop.
    :splice_at(distance) => @tape.splice_at(min(distance, @tape.length()))
    :throw_away => if not @tape.offcut.is_empty() { @discarded = :offcut(@tape.throw_away()) }
    :fresh_tape => {
      @discarded = :tape(replace(edit @tape, Tape()))
      @recorder = Recorder()
    }
    :undo => match take replace(edit @discarded, :nothing) {
      :tape(kept) => {
        @tape = kept
        @recorder = Recorder()
      }
      :offcut(scrap) => @tape.take_back(scrap)
      :nothing => {}
    }
  }
}

fn Machine.is_handled(self) -> Bool { @controls.hand is :holding or @motor.speed < 0.0 }

// Record is on, but has given way to the player's hand.
pub fn Machine.is_paused(self) -> Bool {
  @controls.is_recording and @is_handled() and @recorder.is_faded_out()
}

spec fn Machine.is_only_playing(self) -> Bool {
  (not @controls.is_recording or @controls.hand is :holding) and @recorder.is_faded_out()
}

// Running changes only the samples that pass the record head. Once that head has faded out, it
// changes none, and heals no splice, for as long as Record is off or the reel is held.
spec fn Machine.has_only_run_since(self, before: Machine) -> Bool {
  @tape.has_only_run_since(before.tape)
    and identical(@waiting, before.waiting)
    and identical(@discarded, before.discarded)
    and if before.is_only_playing() {
      @is_only_playing()
        and @tape.samples == before.tape.samples
        and identical(@tape.splices, before.tape.splices)
    }
}

// Runs for one sample, and gives the left speaker's level and the right's.
pub fn Machine.next(edit self) -> (Level, Level) {
  claim if not old @is_editing() { @has_only_run_since(old self) }
  claim @has_kept_every_bit_since(old self) and @has_kept_lap_and_undo_since(old self)

  if @controls.is_riffing { @riff.advance(edit @synth, @motor.speed) }
  note = @synth.next()
  @run_tape(note)
  levels = @mixer.mix(note, @heads, @controls)
  @make_waiting_edits()
  levels
}

// Waits where it is. Volume doesn't, or the sound would come back at the level that it left at.
pub fn Machine.stand_by(edit self) { @mixer.settle_volume(@controls) }

// Runs with no speakers. Studio.fill is what runs it for those.
pub fn Machine.run_unheard(edit self, samples: Size) {
  claim if not old @is_editing() { @has_only_run_since(old self) }
  claim @has_kept_every_bit_since(old self) and @has_kept_lap_and_undo_since(old self)

  for _ in 0..samples { _ = @next() }
}

// Runs on for the few milliseconds that the waiting edits need.
pub fn Machine.finish_edits(edit self) {
  while @is_editing() { @run_unheard(1) }
}

fn Machine.run_tape(edit self, note: F64) {
  claim @has_only_run_since(old self)

  // Every head plays the tape that's beneath it, at the speed that the reel really turns.
  claim @heads.size == old @heads.size
  claim every i, head in @heads {
    head.has_slid_from((old @heads)[i], @tape.length())
      and head.is_playing(old @tape, old @phase, @motor.speed)
  }

  @motor.advance(@controls)
  for i in 0..@heads.size {
    @heads[i].slide_toward(@controls.heads[i].distance, @tape.length())
    @heads[i].play(@tape, @phase, @motor.speed, is_editing: @is_editing())
  }

  source = @heads[Int(@controls.source)]
  @recorder.note.feed(note, Ink { note: @synth.loudest })
  @recorder.echo.feed(F64(source.level), source.ink)
  @recorder.follow(@controls, @motor.speed, must_pause: @is_handled() or @is_changing_tape())

  @travel += @motor.speed
  @phase += @motor.speed
  while @phase >= 1.0 {
    invariant @has_only_run_since(old self)

    @phase -= 1.0
    @step_forward(@phase / @motor.speed)
  }

  while @phase < 0.0 {
    invariant @has_only_run_since(old self)

    @tape.step(:backward)
    @phase += 1.0
  }
}

// The next sample reached the record head `ago` of a tick before now.
fn Machine.step_forward(edit self, ago: F64) {
  claim @has_only_run_since(old self)

  @tape.step(:forward)
  @recorder.record(edit @tape, ago, @controls)
}
