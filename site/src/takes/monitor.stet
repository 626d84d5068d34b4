// Gives the speakers either the instrument or a take, and fades out one before it plays another.
import ../rules/level { Level }
import ./audio { Frame }
import ./performance { Take }

// A fade lasts at most this many samples, which is 4 ms.
const fade_samples = 128

// The gain moves by 100 with each sample, so each percent of Volume is a whole number of it.
const stride = 100
const full_gain = stride * fade_samples

type Gain = Int where 0 <= it <= full_gain

// `at` is how many frames have been played.
pub data Replay { kept: Take, at: Int = 0 }

pub type Source = instrument | replay(Replay)

// `coming` takes the place of `source` once that has faded out.
pub type Monitor {
  pub readonly source: Source = :instrument,
  pub readonly coming: Source? = none,
  gain: Gain = full_gain,
}

pub fn Monitor.new() -> Monitor { Monitor {} }

// What the player has asked to hear, if that's a take.
pub fn Monitor.chosen(self) -> read Replay? {
  if @coming is some(:replay(replay)) { return replay }
  if @coming is none and @source is :replay(replay) { return replay }
  none
}

pub fn Monitor.is_live(self) -> Bool { @source is :instrument and @coming is none }

// It's live, and has finished fading in.
pub spec fn Monitor.is_open(self) -> Bool { @is_live() and @gain == full_gain }

pub fn Monitor.listen(edit self, take kept: Take) { @coming = :replay(Replay { kept }) }

pub fn Monitor.stop(edit self) {
  @coming = if @source is :instrument { none } else { :instrument }
}

// An edit can't be left waiting through a take, so the instrument first runs on for that, unheard.
pub fn Monitor.switch_if_faded(edit self, volume: Int, is_editing: Bool) {
  if @gain > 0 or @coming is none { return }
  if is_editing and @coming is some(:replay(_)) {
    @source = :instrument
  } else if @coming.take() is some(source) {
    // A take has its own fade in.
    if source is :replay(_) { @gain = volume * fade_samples }
    @source = source
  }
}

// The instrument's sound has had Volume applied already.
pub fn Monitor.pass(edit self, frame: Frame) -> Frame { @faded(frame, 100) }

// Gives none while it's the instrument's turn.
pub fn Monitor.replay(edit self, volume: Int) -> Frame? {
  :replay(replay) = edit @source else return none
  frame = replay.kept.at(replay.at)
  replay.at += 1
  is_over = replay.at == replay.kept.length()
  heard = @faded(frame, volume)
  if is_over {
    @source = :instrument
    @gain = 0
  }

  heard
}

fn Monitor.faded(edit self, frame: Frame, percent: Int) -> Frame {
  wanted = if @coming is none { percent * fade_samples } else { 0 }
  @gain = wanted.clamp(@gain - stride, @gain + stride)
  Frame { left: scaled(frame.left, @gain), right: scaled(frame.right, @gain) }
}

fn scaled(level: Level, gain: Gain) -> Level {
  // So the result is proved to be a Level, and isn't merely checked.
  claim never panics
  claim if gain == full_gain { result == level }

  level * gain / full_gain
}
