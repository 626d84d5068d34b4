// Writes a sound as a WAV file, with one channel of 16-bit samples.
import ../rules/level { Level }

const sample_bytes = 2

pub fn wav_of(levels: [Level], sample_rate: Int) -> List<u8> {
  var format = List<u8>(), samples = List<u8>()
  format.put_le16(1)  // The samples aren't compressed.
  format.put_le16(1)  // There's one channel.
  format.put_le32(u32(sample_rate))
  format.put_le32(u32(sample_rate * sample_bytes))
  format.put_le16(u16(sample_bytes))
  format.put_le16(u16(8 * sample_bytes))
  samples.put_le16s(levels, level => u16.wrap(level))
  chunk("RIFF", concat(["WAVE", chunk("fmt ", format), chunk("data", samples)]))
}

fn chunk(name: Str, body: [u8]) -> List<u8> {
  var bytes = name.bytes.list()
  bytes.put_le32(u32(body.size))
  bytes.extend(body)
  bytes
}
