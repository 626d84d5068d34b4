// Hears all that the instrument sends to the speakers, and catches a take from it.
import ../rules/tape { sample_rate }
import ./audio { Audio, Frame }
import ./performance { fade_out }

const look_back = 10 * sample_rate
const longest_opening = sample_rate / 4
const longest_take = 300 * sample_rate

// `fade_left` is how many frames it has yet to run, once it has begun to ring out.
pub data Running { audio: Audio, is_silent: Bool, fade_left: Int? = none }

// `recent` is as much as a take that began now could start with.
pub type Catcher { pub readonly recent: Audio = Audio(), pub readonly running: Running? = none }
  claim @recent.length() <= look_back

  // No take can outlast five minutes.
  claim if @running is some(running) {
    if running.fade_left is some(left) {
      0 < left <= fade_out and running.audio.length() + left <= 9_600_000
    } else {
      running.audio.length() < 9_536_000
    }
  }

pub fn Catcher.new() -> Catcher { Catcher {} }

// No later take starts before this moment.
pub fn Catcher.forget(edit self) { @recent = Audio() }

pub fn Catcher.start(edit self) {
  require @running is none
  claim identical(@recent, old @recent)
  claim @running is some(running) and running.audio.is_trimmed_from(@recent)

  // It leaves out nothing but silence.
  claim @running is some(running)
    and every i in 0..@recent.length() - running.audio.length() { @recent.at(i).is_silent() }

  var audio = @recent
  silence = audio.opening_silence()
  is_silent = silence == audio.length()
  audio.keep_last(audio.length() - silence + longest_opening)
  @running = Running { audio, is_silent }
}

pub fn Catcher.ring_out(edit self) {
  if edit @running is some(running) and running.fade_left is none { running.fade_left = fade_out }
}

// What has become of a take.
pub type News = reached_limit | heard_nothing | ended(Audio)

// Once a take has had any sound, it loses nothing.
spec fn has_grown(audio: Audio, before: Running, frame: Frame) -> Bool {
  audio.goes_on_from(before.audio, frame)
    and (audio.length() == before.audio.length() + 1 or (before.is_silent and frame.is_silent()))
}

pub fn Catcher.hear(edit self, frame: Frame) -> News? {
  claim @recent.goes_on_from(old @recent, frame)
  claim @recent.length() == min(old @recent.length() + 1, 320_000)
  claim if old @running is some(before) {
    if result is some(:ended(audio)) {
      @running is none and has_grown(audio, before, frame) and audio.length() <= 9_600_000
    } else if @running is some(running) {
      has_grown(running.audio, before, frame) and (before.is_silent or not running.is_silent)
    } else {
      before.is_silent and frame.is_silent()
    }
  } else {
    @running is none and result is none
  }

  @recent.push(frame)
  @recent.keep_last(look_back)

  edit running = @running else return none
  running.audio.push(frame)
  if not frame.is_silent() { running.is_silent = false }
  if running.is_silent { running.audio.keep_last(longest_opening) }

  fade_left = running.fade_left else {
    if running.audio.length() < longest_take - fade_out { return none }
    running.fade_left = fade_out
    return :reached_limit
  }

  if fade_left > 1 {
    running.fade_left = fade_left - 1
    return none
  }

  ended = try @running.take()
  if ended.is_silent { :heard_nothing } else { :ended(ended.audio) }
}
