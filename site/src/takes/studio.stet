// The instrument and its takes. It's a plain value, which runs on the audio thread.
import ../machine/controls { Controls }
import ../machine/machine { Command, Machine }
import ../rules/level { for_speaker }
import ./audio { Frame }
import ./catcher { Catcher }
import ./monitor { Monitor }
import ./saving { Part, Save }
import ./shelf { Shelf }

pub table Notice | text: Str {
  shelf_full     | "The shelf is full. Discard a take to make another."
  nothing_heard  | "Nothing was heard, so that take wasn't kept."
  time_limit     | "Five minutes is the limit, so the take fades out by itself."
}

// `saves` has the files that are being written, of which the first is written first.
pub type Studio {
  pub readonly machine: Machine,
  pub readonly catcher: Catcher = Catcher(),
  pub readonly monitor: Monitor = Monitor(),
  pub readonly shelf: Shelf = Shelf(),
  pub readonly saves: List<Save> = [],
  pub readonly notice: Notice? = none,
}

pub fn Studio.new(take machine: Machine) -> Studio { Studio { machine } }

pub type Request =
  | play(Command)
  | press_take
  | listen(number: Int)
  | stop_listening
  | save(number: Int)
  | discard(number: Int)
  | undo_discard
  | fall_asleep

pub fn Studio.obey(edit self, request: Request) {
  match request {
    :play(command) => {
      if ends_listening(command, @machine.controls) { @monitor.stop() }
      @machine.obey(command)
    }
    :press_take => {
      @monitor.stop()
      @press_take()
    }
    :listen(number) => @listen(number)
    :stop_listening => @monitor.stop()
    :save(number) => @save(number)
    :discard(number) => {
      if @monitor.chosen()?.kept.number == number { @monitor.stop() }
      @shelf.discard(number)
      if @notice is some(:shelf_full) { @notice = none }
    }
    :undo_discard => @shelf.undo()
    :fall_asleep => @catcher.forget()
  }
}

// Volume doesn't end it, and nor does letting go of a key or the reel.
fn ends_listening(command: Command, before: Controls) -> Bool {
  match command {
    :release(_) => false
    :adjust(after) => {
      hand = if after.hand is :off { after.hand } else { before.hand }
      after != Controls { ..before, volume: after.volume, hand }
    }
    else => true
  }
}

fn Studio.press_take(edit self) {
  if @catcher.running is not none {
    @catcher.ring_out()
  } else if @shelf.is_full() {
    @notice = :shelf_full
  } else {
    @notice = none
    @shelf.end_undo()
    @catcher.start()
  }
}

fn Studio.listen(edit self, number: Int) {
  if @catcher.running is not none { return }
  kept = @shelf.find(number) else return
  @monitor.listen(kept)
  @catcher.forget()
}

fn Studio.save(edit self, number: Int) {
  if @saves.any(it => it.kept.number == number) { return }
  if @shelf.find(number) is some(kept) { @saves.push(Save(kept)) }
}

pub fn Studio.next_part(edit self) -> Part? {
  if @saves.is_empty() { return none }
  part = @saves[0].next_part()
  if part.is_last { @saves.remove(0) }
  part
}

// Fills a block with left and right samples in turn. This is all that the speakers ever get.
pub fn Studio.fill(edit self, edit block: [F32]) {
  for i in 0..block.size / 2 {
    frame = @next()
    block[i * 2] = for_speaker(frame.left)
    block[i * 2 + 1] = for_speaker(frame.right)
  }
}

pub fn Studio.run(edit self, samples: Size) {
  for _ in 0..samples { _ = @next() }
}

// With no sound, the tape turns and a take waits.
pub fn Studio.run_unheard(edit self, samples: Size) { @machine.run_unheard(samples) }

pub fn Studio.finish_edits(edit self) { @machine.finish_edits() }

fn Studio.next(edit self) -> Frame {
  volume = @machine.controls.volume
  @monitor.switch_if_faded(volume, is_editing: @machine.is_editing())
  if @monitor.replay(volume) is some(frame) {
    @machine.stand_by()
    return frame
  }

  (left, right) = @machine.next()
  frame = @monitor.pass(Frame { left, right })
  if @monitor.is_live() { @catch_frame(frame) }
  frame
}

fn Studio.catch_frame(edit self, frame: Frame) {
  news = @catcher.hear(frame) else return
  match take news {
    :reached_limit => @notice = :time_limit
    :heard_nothing => @notice = :nothing_heard
    :ended(heard) => @shelf.add(heard)
  }
}
