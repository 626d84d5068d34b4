// Hears all that the instrument sends to the speakers, and catches a take from it.
import ../rules/tape { sample_rate }
import ./audio { Audio, Frame }
import ./performance { fade_out }

const look_back = 10 * sample_rate
const longest_opening = sample_rate / 4
const longest_take = 300 * sample_rate

// `fade_left` is how many frames it has yet to run, once it has begun to ring out.
pub data Running { audio: Audio, is_silent: Bool, fade_left: Int? = none }

// `recent` is as much as a take that began now could start with.
pub type Catcher { recent: Audio = Audio(), pub readonly running: Running? = none }

pub fn Catcher.new() -> Catcher { Catcher {} }

// No later take starts before this moment.
pub fn Catcher.forget(edit self) { @recent = Audio() }

pub fn Catcher.start(edit self) {
  require @running is none

  var audio = @recent
  silence = audio.opening_silence()
  is_silent = silence == audio.length()
  audio.keep_last(audio.length() - silence + longest_opening)
  @running = Running { audio, is_silent }
}

pub fn Catcher.ring_out(edit self) {
  if edit @running is some(running) and running.fade_left is none { running.fade_left = fade_out }
}

// What has become of a take.
pub type News = reached_limit | heard_nothing | ended(Audio)

pub fn Catcher.hear(edit self, frame: Frame) -> News? {
  @recent.push(frame)
  @recent.keep_last(look_back)

  edit running = @running else return none
  running.audio.push(frame)
  if not frame.is_silent() { running.is_silent = false }
  if running.is_silent { running.audio.keep_last(longest_opening) }

  fade_left = running.fade_left else {
    if running.audio.length() < longest_take - fade_out { return none }
    running.fade_left = fade_out
    return :reached_limit
  }

  if fade_left > 1 {
    running.fade_left = fade_left - 1
    return none
  }

  ended = try @running.take()
  if ended.is_silent { :heard_nothing } else { :ended(ended.audio) }
}
