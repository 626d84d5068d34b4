// The instrument and its takes. It's a plain value, which runs on the audio thread.
import ../machine/machine { Command, Machine }
import ../rules/level { for_speaker }
import ./audio { Frame }
import ./catcher { Catcher }
import ./saving { Part, Save }
import ./shelf { Shelf }

pub table Notice | text: Str {
  shelf_full     | "The shelf is full. Discard a take to make another."
  nothing_heard  | "Nothing was heard, so that take wasn't kept."
  time_limit     | "Five minutes is the limit, so the take fades out by itself."
}

// `saves` has the files that are being written, of which the first is written first.
pub type Studio {
  pub readonly machine: Machine,
  pub readonly catcher: Catcher = Catcher(),
  pub readonly shelf: Shelf = Shelf(),
  pub readonly saves: List<Save> = [],
  pub readonly notice: Notice? = none,
}

pub fn Studio.new(take machine: Machine) -> Studio { Studio { machine } }

pub type Request =
  | play(Command)
  | press_take
  | save(number: Int)
  | discard(number: Int)
  | undo_discard
  | fall_asleep

pub fn Studio.obey(edit self, request: Request) {
  match request {
    :play(command) => @machine.obey(command)
    :press_take => @press_take()
    :save(number) => @save(number)
    :discard(number) => {
      @shelf.discard(number)
      if @notice is some(:shelf_full) { @notice = none }
    }
    :undo_discard => @shelf.undo()
    :fall_asleep => @catcher.forget()
  }
}

fn Studio.press_take(edit self) {
  if @catcher.running is not none {
    @catcher.ring_out()
  } else if @shelf.is_full() {
    @notice = :shelf_full
  } else {
    @notice = none
    @shelf.end_undo()
    @catcher.start()
  }
}

fn Studio.save(edit self, number: Int) {
  if @saves.any(it => it.kept.number == number) { return }
  if @shelf.find(number) is some(kept) { @saves.push(Save(kept)) }
}

pub fn Studio.next_part(edit self) -> Part? {
  if @saves.is_empty() { return none }
  part = @saves[0].next_part()
  if part.is_last { @saves.remove(0) }
  part
}

// Fills a block with left and right samples in turn. This is all that the speakers ever get.
pub fn Studio.fill(edit self, edit block: [F32]) {
  for i in 0..block.size / 2 {
    frame = @next()
    block[i * 2] = for_speaker(frame.left)
    block[i * 2 + 1] = for_speaker(frame.right)
  }
}

pub fn Studio.run(edit self, samples: Size) {
  for _ in 0..samples { _ = @next() }
}

// With no sound, the tape turns and a take waits.
pub fn Studio.run_unheard(edit self, samples: Size) { @machine.run_unheard(samples) }

pub fn Studio.finish_edits(edit self) { @machine.finish_edits() }

fn Studio.next(edit self) -> Frame {
  (left, right) = @machine.next()
  frame = Frame { left, right }
  @catch_frame(frame)
  frame
}

fn Studio.catch_frame(edit self, frame: Frame) {
  news = @catcher.hear(frame) else return
  match take news {
    :reached_limit => @notice = :time_limit
    :heard_nothing => @notice = :nothing_heard
    :ended(heard) => @shelf.add(heard)
  }
}
