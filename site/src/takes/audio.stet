// A stretch of stereo sound, which grows at its end and can be trimmed at its start.
//
// Five minutes is 38 MB, and the audio thread has no time to copy or search that. So it's kept in
// small pieces, which its copies share.
import ../rules/level { Level, safe_level }

// One sample for each speaker.
pub data Frame { left: Level, right: Level }

pub fn Frame.peak(self) -> Int { max(@left.abs(), @right.abs()) }

// A thousandth of full scale is 32.768.
const loudest_silence = 32

pub fn Frame.is_silent(self) -> Bool { @peak() <= loudest_silence }

// A piece holds this many frames, which is a twentieth of a second.
const piece_size = 1600

// A list of these takes two bytes for each, and is no work for the garbage collector.
type Packed = i16 where -safe_level <= it <= safe_level

type Piece { left: List<Packed> = [], right: List<Packed> = [], peak: Int = 0 }

fn Piece.at(self, index: Int) -> Frame { Frame { left: @left[index], right: @right[index] } }

fn Piece.push(edit self, frame: Frame) {
  @left.push(Packed(frame.left))
  @right.push(Packed(frame.right))
  @peak = max(@peak, frame.peak())
}

// `open` is the piece that's being filled. `trimmed` is how many frames at the start of the first
// piece no longer count.
pub type Audio { full: List<Frozen<Piece>> = [], open: Piece = Piece {}, trimmed: Int = 0 }

pub fn Audio.new() -> Audio { Audio {} }

pub fn Audio.length(self) -> Int { @full.size * piece_size + @open.left.size - @trimmed }

fn Audio.piece(self, number: Int) -> read Piece {
  if number < @full.size { @full[number].value } else { @open }
}

pub fn Audio.at(self, index: Int) -> Frame {
  require 0 <= index < @length()

  place = @trimmed + index
  @piece(place / piece_size).at(place % piece_size)
}

pub fn Audio.push(edit self, frame: Frame) {
  @open.push(frame)
  if @open.left.size == piece_size { @full.push(Frozen.of(replace(edit @open, Piece {}))) }
}

pub fn Audio.keep_last(edit self, count: Size) {
  @trimmed += max(@length() - count, 0)
  if @trimmed >= piece_size {
    @full.remove_range(0, @trimmed / piece_size)
    @trimmed %= piece_size
  }
}

// How many frames come before the first that isn't silent.
pub fn Audio.opening_silence(self) -> Int {
  var index = 0
  while index < @length() {
    place = @trimmed + index
    if @piece(place / piece_size).peak <= loudest_silence {
      index += piece_size - place % piece_size
    } else if @at(index).is_silent() {
      index += 1
    } else {
      return index
    }
  }

  @length()
}

// The loudest sample in the pieces that these frames lie in, which is near enough for a picture.
pub fn Audio.peak_around(self, first: Int, last: Int) -> Int {
  require 0 <= first <= last < @length()

  var peak = 0
  for number in (@trimmed + first) / piece_size..=(@trimmed + last) / piece_size {
    peak = max(peak, @piece(number).peak)
  }

  peak
}
