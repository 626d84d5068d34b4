// Writes a sound as a WAV file, with 16-bit samples.
import ../rules/level { Level }

const sample_bytes = 2

// A whole file, with one channel.
pub fn wav_of(levels: [Level], sample_rate: Int) -> List<u8> {
  var bytes = wav_header(levels.size, sample_rate, channels: 1)
  bytes.put_le16s(levels, level => u16.wrap(level))
  bytes
}

// All that comes before the samples, of which each channel has `length`.
pub fn wav_header(length: Int, sample_rate: Int, channels: Int) -> List<u8> {
  frame_bytes = channels * sample_bytes
  var bytes = "RIFF".bytes.list()
  bytes.put_le32(u32(36 + length * frame_bytes))  // The rest of the header is 36 bytes.
  bytes.extend("WAVEfmt ")
  bytes.put_le32(16)  // The next six numbers are this many bytes.
  bytes.put_le16(1)   // The samples aren't compressed.
  bytes.put_le16(u16(channels))
  bytes.put_le32(u32(sample_rate))
  bytes.put_le32(u32(sample_rate * frame_bytes))
  bytes.put_le16(u16(frame_bytes))
  bytes.put_le16(u16(8 * sample_bytes))
  bytes.extend("data")
  bytes.put_le32(u32(length * frame_bytes))
  bytes
}
