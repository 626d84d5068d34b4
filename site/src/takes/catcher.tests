// No two frames within ten minutes of each other are the same.
fn numbered(time: Int) -> Frame { Frame { left: 100 + time % 9000, right: -(time / 9000) } }

// In eighths of a second, give or take a sample.
data Span { eighths: Int where 0 <= it <= 100, extra: Int where -1 <= it <= 1 }

fn Span.frames(self) -> Int { max(@eighths * 4000 + @extra, 0) }

// Picks a take out of the whole sound. It runs from 10 seconds before the first press to 2 after
// the second, and keeps a quarter second of its opening silence.
fn plain_take(sound: [Frame], first_press: Int, second_press: Int) -> List<Frame>? {
  whole = sound[max(first_press - 320_000, 0)..second_press + 64_000]
  silence = try whole.find_where(frame => max(frame.left.abs(), frame.right.abs()) * 1000 >= 32_768)
  whole[max(silence - 8000, 0)..].list()
}

fn check_take(opening: Int, quiet: Int, first_press: Int, second_press: Int) {
  sound = List.filled_by(second_press + 64_000, time => {
    if opening <= time < opening + quiet {
      Frame { left: time % 33, right: -32 }
    } else {
      numbered(time)
    }
  })

  var catcher = Catcher(), caught: List<Frame>? = none
  for time, frame in sound {
    if time == first_press { catcher.start() }
    if time == second_press or time == second_press + 32_000 { catcher.ring_out() }
    news = catcher.hear(frame) else continue
    expect time == sound.size - 1
    if news is :ended(audio) { caught = List.filled_by(audio.length(), i => audio.at(i)) }
  }

  expect catcher.running is none and caught == plain_take(sound, first_press, second_press)
}

test "a take is what the plain rule picks out" (
  opening: Span?,
  quiet: Span,
  wait: Span,
  run: Span,
) {
  set_time_limit(5m)
  check_take(opening?.frames() else 0, quiet.frames(), wait.frames(), wait.frames() + run.frames())
}

test "opening silence is cut to just a quarter second, before the press or after it" {
  check_take(0, each(7999, 8000, 8001, 8002), each(0, 5000, 9000), 10_000)
}

test "a take starts just 10 seconds early, and a sound before that doesn't break its silence" {
  check_take(each(99, 100, 101), each(0, 200_000, 900_000), 320_100, 330_000)
}

test "a first note that comes during the fade is kept" {
  check_take(0, each(50_000, 73_999, 74_000), 0, 10_000)
}

test "a take that's left begins its fade at 4:58, and lasts five minutes without its opening" {
  set_time_limit(5m)
  var catcher = Catcher()
  catcher.start()
  for _ in 0..100_000 { expect catcher.hear(Frame { left: 0, right: 0 }) is none }
  for length in 8001..=9_600_000 {
    if length == 9_550_000 { catcher.ring_out() }
    match catcher.hear(numbered(length)) {
      none => expect length != 9_536_000 and length != 9_600_000
      some(:reached_limit) => expect length == 9_536_000
      some(:heard_nothing) => expect false
      some(:ended(audio)) => expect length == 9_600_000 and audio.length() == length
    }
  }
}
