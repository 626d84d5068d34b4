// A stretch of stereo sound, which grows at its end and can be trimmed at its start.
//
// Five minutes is 38 MB, and the audio thread has no time to copy or search that. So it's kept in
// small pieces, which its copies share.
import ../rules/level { Level, safe_level }

// One sample for each speaker.
pub data Frame { left: Level, right: Level }

pub fn Frame.peak(self) -> Int { max(@left.abs(), @right.abs()) }

// A thousandth of full scale is 32.768.
const loudest_silence = 32

pub fn Frame.is_silent(self) -> Bool {
  claim result == (@left.abs() * 1000 < 32_768 and @right.abs() * 1000 < 32_768)

  @peak() <= loudest_silence
}

// A piece holds this many frames, which is a twentieth of a second.
const piece_size = 1600

// A list of these takes two bytes for each, and is no work for the garbage collector.
type Packed = i16 where -safe_level <= it <= safe_level

type Piece { left: List<Packed> = [], right: List<Packed> = [], peak: Int = 0 }
  claim @left.size == @right.size
  claim every i in 0..@left.size { @left[i].abs() <= @peak and @right[i].abs() <= @peak }

fn Piece.at(self, index: Int) -> Frame { Frame { left: @left[index], right: @right[index] } }

fn Piece.push(edit self, frame: Frame) {
  @left.push(Packed(frame.left))
  @right.push(Packed(frame.right))
  @peak = max(@peak, frame.peak())
}

// `open` is the piece that's being filled. `trimmed` is how many frames at the start of the first
// piece no longer count.
pub type Audio { full: List<Frozen<Piece>> = [], open: Piece = Piece {}, trimmed: Int = 0 }
  claim @open.left.size < piece_size and every piece in @full { piece.left.size == piece_size }
  claim 0 <= @trimmed < piece_size and @trimmed <= @full.size * piece_size + @open.left.size

pub fn Audio.new() -> Audio { Audio {} }

pub fn Audio.length(self) -> Int { @full.size * piece_size + @open.left.size - @trimmed }

fn Audio.piece(self, number: Int) -> read Piece {
  if number < @full.size { @full[number].value } else { @open }
}

pub fn Audio.at(self, index: Int) -> Frame {
  require 0 <= index < @length()

  place = @trimmed + index
  @piece(place / piece_size).at(place % piece_size)
}

// It's the last of these frames, with none missing, doubled or changed.
pub spec fn Audio.is_end_of(self, frames: [Frame]) -> Bool {
  @length() <= frames.size
    and every i in 0..@length() { @at(i) == frames[frames.size - @length() + i] }
}

pub spec fn Audio.is_trimmed_from(self, before: Audio) -> Bool {
  @length() <= before.length()
    and every i in 0..@length() { @at(i) == before.at(before.length() - @length() + i) }
}

// It ends with `frame`, and the rest is the end of `before`.
pub spec fn Audio.goes_on_from(self, before: Audio, frame: Frame) -> Bool {
  0 < @length() <= before.length() + 1
    and @at(@length() - 1) == frame
    and every i in 0..@length() - 1 { @at(i) == before.at(before.length() + 1 - @length() + i) }
}

pub fn Audio.push(edit self, frame: Frame) {
  claim @length() == old @length() + 1 and @goes_on_from(old self, frame)

  @open.push(frame)
  if @open.left.size == piece_size { @full.push(Frozen.of(replace(edit @open, Piece {}))) }
}

pub fn Audio.keep_last(edit self, count: Size) {
  claim @length() == min(old @length(), count) and @is_trimmed_from(old self)

  @trimmed += max(@length() - count, 0)
  if @trimmed >= piece_size {
    @full.remove_range(0, @trimmed / piece_size)
    @trimmed %= piece_size
  }
}

// How many frames come before the first that isn't silent.
pub fn Audio.opening_silence(self) -> Int {
  claim 0 <= result <= @length() and every i in 0..result { @at(i).is_silent() }
  claim result == @length() or not @at(result).is_silent()

  var index = 0
  while index < @length() {
    invariant index >= 0 and every i in 0..min(index, @length()) { @at(i).is_silent() }

    place = @trimmed + index
    if @piece(place / piece_size).peak <= loudest_silence {
      index += piece_size - place % piece_size
    } else if @at(index).is_silent() {
      index += 1
    } else {
      return index
    }
  }

  @length()
}

// The loudest sample in the pieces that these frames lie in, which is near enough for a picture.
pub fn Audio.peak_around(self, first: Int, last: Int) -> Int {
  require 0 <= first <= last < @length()

  var peak = 0
  for number in (@trimmed + first) / piece_size..=(@trimmed + last) / piece_size {
    peak = max(peak, @piece(number).peak)
  }

  peak
}
