// These reach past the ends of a few pieces.
type Count = Int where 0 <= it <= 4000

type Step = sound(Count, Level) | silence(Count) | keep_last(Count)

test "it holds what a plain list would" (steps: [Step; 6]) {
  var audio = Audio(), plain = List<Frame>()
  for step in steps {
    frames = match step {
      :sound(count, level) => List.filled_by(count, i => Frame { left: i % 30, right: level })
      :silence(count) => List.filled(count, Frame { left: 32, right: -32 })
      :keep_last(count) => {
        audio.keep_last(count)
        plain.remove_range(0, max(plain.size - count, 0))
        List<Frame>()
      }
    }

    for frame in frames { audio.push(frame) }
    plain.extend(frames)
    expect List.filled_by(audio.length(), i => audio.at(i)) == plain
    expect audio.opening_silence()
      == (plain.find_where(frame => frame.right.abs() * 1000 >= 32_768) else plain.size)
  }
}

test "either speaker breaks a silence, at a thousandth of full scale" {
  (left, right) = each((33, 0), (-33, 0), (0, 33), (0, -33))
  silence = each(0, 1599, 1600, 1601)
  var audio = Audio()
  for _ in 0..silence { audio.push(Frame { left: -32, right: 32 }) }
  audio.push(Frame { left, right })
  expect audio.opening_silence() == silence
}
