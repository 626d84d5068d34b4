// The instrument and its takes. It's a plain value, which runs on the audio thread.
import ../machine/controls { Controls }
import ../machine/machine { Command, Machine }
import ../rules/level { for_speaker }
import ./audio { Frame }
import ./catcher { Catcher, Running }
import ./monitor { Monitor }
import ./saving { Part, Save }
import ./shelf { Shelf }

pub table Notice | text: Str {
  shelf_full     | "The shelf is full. Discard a take to make another."
  nothing_heard  | "Nothing was heard, so that take wasn't kept."
  time_limit     | "Five minutes is the limit, so the take fades out by itself."
}

// `saves` has the files that are being written, of which the first is written first.
// `played` is only for proofs. It has every frame that the speakers have been given.
pub type Studio {
  pub readonly machine: Machine,
  pub readonly catcher: Catcher = Catcher(),
  pub readonly monitor: Monitor = Monitor(),
  pub readonly shelf: Shelf = Shelf(),
  pub readonly saves: List<Save> = [],
  pub readonly notice: Notice? = none,
  played: ProofOnly<List<Frame>> = proof_only([]),
}
  // A take, and what the next could start with, are just what the speakers last got.
  claim @catcher.recent.is_end_of(@played)
  claim if @catcher.running is some(running) {
    running.audio.is_end_of(@played) and @shelf.has_room() and @monitor.chosen() is none
  }

  // Neither has anything that Listen played.
  claim if not @monitor.is_live() {
    @catcher.recent.length() == 0
      and if @catcher.running is some(running) { running.audio.length() == 0 }
  }

pub fn Studio.new(take machine: Machine) -> Studio { Studio { machine } }

pub type Request =
  | play(Command)
  | press_take
  | listen(number: Int)
  | stop_listening
  | save(number: Int)
  | discard(number: Int)
  | undo_discard
  | fall_asleep

pub fn Studio.obey(edit self, request: Request) {
  // Only the player's own commands touch the machine, and only Listen takes it off the speakers.
  claim request is :play(_) or identical(@machine, old @machine)
  claim if old @monitor.is_open() and request is not :listen(_) { @monitor.is_open() }

  // Whatever leaves a take playing leaves the tape alone.
  claim if @monitor.chosen() is not none { identical(@machine.tape, old @machine.tape) }

  // Nothing but Take starts or ends a take, and nothing at all changes what one has caught.
  claim request is :press_take or identical(@catcher.running, old @catcher.running)
  claim if old @catcher.running is some(before) {
    @catcher.running is some(running)
      and identical(running, Running { ..before, fade_left: running.fade_left })
  }

  match request {
    :play(command) => {
      if ends_listening(command, @machine.controls) { @monitor.stop() }
      @machine.obey(command)
    }
    :press_take => @press_take()
    :listen(number) => @listen(number)
    :stop_listening => @monitor.stop()
    :save(number) => @save(number)
    :discard(number) => {
      if @monitor.chosen()?.kept.number == number { @monitor.stop() }
      @shelf.discard(number)
      if @notice is some(:shelf_full) { @notice = none }
    }
    :undo_discard => @shelf.undo()
    :fall_asleep => @catcher.forget()
  }
}

// Volume doesn't end it, and nor does letting go of a key or the reel.
fn ends_listening(command: Command, before: Controls) -> Bool {
  match command {
    :release(_) => false
    :adjust(after) => {
      hand = if after.hand is :off { after.hand } else { before.hand }
      after != Controls { ..before, volume: after.volume, hand }
    }
    else => true
  }
}

fn Studio.press_take(edit self) {
  @monitor.stop()
  if @catcher.running is not none {
    @catcher.ring_out()
  } else if @shelf.is_full() {
    @notice = :shelf_full
  } else {
    @notice = none
    @shelf.end_undo()
    @catcher.start()
  }
}

fn Studio.listen(edit self, number: Int) {
  if @catcher.running is not none { return }
  kept = @shelf.find(number) else return
  @monitor.listen(kept)
  @catcher.forget()
}

fn Studio.save(edit self, number: Int) {
  if @saves.any(it => it.kept.number == number) { return }
  if @shelf.find(number) is some(kept) { @saves.push(Save(kept)) }
}

pub fn Studio.next_part(edit self) -> Part? {
  claim identical(self, Studio { ..old self, saves: @saves })

  if @saves.is_empty() { return none }
  part = @saves[0].next_part()
  if part.is_last { @saves.remove(0) }
  part
}

// Fills a block with left and right samples in turn. This is all that the speakers ever get.
pub fn Studio.fill(edit self, edit block: [F32]) {
  claim every i in 0..block.size / 2 * 2 { block[i].abs() <= 0.5 }
  claim every i in block.size / 2 * 2..block.size { identical(block[i], (old block)[i]) }
  claim @played.size == old @played.size + block.size / 2
  claim every i in 0..block.size / 2 {
    frame = @played[old @played.size + i]
    block[i * 2] == for_speaker(frame.left) and block[i * 2 + 1] == for_speaker(frame.right)
  }

  for i in 0..block.size / 2 {
    frame = @next()
    block[i * 2] = for_speaker(frame.left)
    block[i * 2 + 1] = for_speaker(frame.right)
  }
}

pub fn Studio.run(edit self, samples: Size) {
  for _ in 0..samples { _ = @next() }
}

// With no sound, the tape turns and a take waits. So does the tape, for one that's to be heard.
pub fn Studio.run_unheard(edit self, samples: Size) {
  if @monitor.chosen() is none { @machine.run_unheard(samples) }
}

pub fn Studio.finish_edits(edit self) { @machine.finish_edits() }

// What the machine would give the speakers next, if there were no studio.
fn alone(machine: Machine) -> Frame {
  var running = machine
  (left, right) = running.next()
  Frame { left, right }
}

fn Studio.next(edit self) -> Frame {
  claim @played == old @played + [result]

  // A take that's kept ends with this frame, and has just what the speakers got before it.
  claim identical(@shelf, old @shelf)
    or (@shelf.takes.last() is some(added) and added.heard.is_end_of(@played))

  // Takes make no difference to what's heard, unless one is being listened to.
  claim if old @monitor.is_open() { result == alone(old @machine) and @monitor.is_open() }

  // No sample of the tape changes while a take plays, and the tape doesn't move.
  claim if @monitor.source is :replay(_)
      or (old @monitor.source is :replay(_) and old @monitor.coming is none) {
    identical(@machine.tape, old @machine.tape)
  }

  volume = @machine.controls.volume
  @monitor.switch_if_faded(volume, is_editing: @machine.is_editing())
  if @monitor.replay(volume) is some(frame) {
    @machine.stand_by()
    @played = proof_only(@played + [frame])
    return frame
  }

  (left, right) = @machine.next()
  frame = @monitor.pass(Frame { left, right })
  @played = proof_only(@played + [frame])
  if @monitor.is_live() and @catcher.hear(frame) is some(news) {
    match take news {
      :reached_limit => @notice = :time_limit
      :heard_nothing => @notice = :nothing_heard
      :ended(heard) => @shelf.add(heard)
    }
  }

  frame
}
