// A take that has been kept.
import ../rules/level { Level }
import ../rules/tape { sample_rate }
import ./audio { Audio, Frame }

const fade_in = 160
pub const fade_out = 2 * sample_rate

// The picture of a take's loudness has this many bars.
pub const bars = 56

// `heard` is just what the speakers got, and is faded as it's read. `outline` has each bar's peak.
pub type Take {
  pub readonly number: Int,
  pub readonly heard: Frozen<Audio>,
  pub readonly outline: List<Int>,
}

pub fn Take.new(number: Int, take heard: Audio) -> Take {
  require heard.length() > 0
  claim result.number == number and identical(result.heard.value, heard)

  outline = outline_of(heard)
  Take { number, heard: Frozen.of(heard), outline }
}

pub fn Take.length(self) -> Int { @heard.length() }

pub fn Take.at(self, index: Int) -> Frame {
  require 0 <= index < @length()
  claim if 160 <= index < @length() - 64_000 { result == @heard.at(index) }
  claim if index == 0 or index == @length() - 1 { result.peak() == 0 }

  frame = @heard.at(index)
  to_come = @length() - 1 - index
  Frame { left: faded(frame.left, index, to_come), right: faded(frame.right, index, to_come) }
}

// `gone` samples come before this one, and `to_come` after it.
fn faded(level: Level, gone: Size, to_come: Size) -> Level {
  // So the result is proved to be a Level, and isn't merely checked.
  claim never panics
  claim result.abs() <= level.abs()

  risen = if gone < fade_in { level * gone / fade_in } else { level }
  if to_come < fade_out { risen * to_come / fade_out } else { risen }
}

fn outline_of(heard: Audio) -> List<Int> {
  last = heard.length() - 1
  List.filled_by(bars, bar => {
    (start, end) = (last * bar / bars, last * (bar + 1) / bars)
    heard.peak_around(start, end) * min(last - start, fade_out) / fade_out
  })
}
