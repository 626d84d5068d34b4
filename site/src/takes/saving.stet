// Turns a take into a WAV file a part at a time, so that the sound is never held up.
import ../machine/wav { wav_header }
import ../rules/tape { sample_rate }
import ./performance { Take }

const part_frames = 16_000

// It has its own hold on the take, which may be discarded meanwhile. `done` is in frames.
pub type Save { pub readonly kept: Take, done: Int = 0 }

pub fn Save.new(take kept: Take) -> Save { Save { kept } }

pub data Part { number: Int, bytes: List<u8>, is_last: Bool }

pub fn Save.next_part(edit self) -> Part {
  length = @kept.length()
  end = min(@done + part_frames, length)
  var bytes = if @done == 0 { wav_header(length, sample_rate, channels: 2) } else { List<u8>() }
  for index in @done..end {
    frame = @kept.at(index)
    bytes.put_le16(u16.wrap(frame.left))
    bytes.put_le16(u16.wrap(frame.right))
  }

  @done = end
  Part { number: @kept.number, bytes, is_last: end == length }
}
