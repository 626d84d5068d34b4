// Turns a take into a WAV file a part at a time, so that the sound is never held up.
import ../machine/wav { wav_header }
import ../rules/tape { sample_rate }
import ./audio { Frame }
import ./performance { Take }

const part_frames = 16_000

// It has its own hold on the take, which may be discarded meanwhile. `done` is in frames.
pub type Save { pub readonly kept: Take, done: Int = 0 }
  claim 0 <= @done <= @kept.length()

pub fn Save.new(take kept: Take) -> Save { Save { kept } }

pub data Part { number: Int, bytes: List<u8>, is_last: Bool }

spec fn holds(bytes: [u8], at: Int, frame: Frame) -> Bool {
  bytes.le16(at) == u16.wrap(frame.left) and bytes.le16(at + 2) == u16.wrap(frame.right)
}

pub fn Save.next_part(edit self) -> Part {
  claim identical(@kept, old @kept) and result.is_last == (@done == @kept.length())

  // A part ends with the take's next frames, in order, with the left sample first.
  claim every i in old @done..@done {
    holds(result.bytes, result.bytes.size - 4 * (@done - i), @kept.at(i))
  }

  length = @kept.length()
  end = min(@done + part_frames, length)
  var bytes = if @done == 0 { wav_header(length, sample_rate, channels: 2) } else { List<u8>() }
  for index in @done..end {
    invariant every i in @done..index { holds(bytes, bytes.size - 4 * (index - i), @kept.at(i)) }

    frame = @kept.at(index)
    bytes.put_le16(u16.wrap(frame.left))
    bytes.put_le16(u16.wrap(frame.right))
  }

  @done = end
  Part { number: @kept.number, bytes, is_last: end == length }
}
