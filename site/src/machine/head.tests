import ../rules/tape { Stretch }

// The level is 0 at a distance of 5000, and grows by 8 with each sample from 4000 up to 6000.
fn ramp() -> Tape {
  var recorded = Tape()
  for distance in reverse 1..=6000 {
    if distance >= 4000 { recorded.record(8 * (distance - 5000), Ink {}) }
    recorded.step(:forward)
  }

  recorded
}

test "a head follows the tape between its whole steps, whichever way it's wound" {
  tape = ramp()
  var head = Head(HeadSetting { distance: 5100 })
  for speed in [1.0, -1.0, 6.0, -0.25] {
    for (phase, level) in [(0.0, 800), (0.25, 798), (0.875, 793)] {
      head.play(tape, phase, speed)
      expect head.level == level
    }
  }
}

test "a head that slides along with the tape hears nothing, and one that slides against it does" {
  var head = Head { distance: 5100.0, slide: 0.5 }
  head.play(ramp(), 0.0, 0.5)
  expect head.level == 0
  head.play(ramp(), 0.0, -0.5)
  expect head.level == 800
}

test "a head lifts off at a splice, and lands again on the flipped tape behind it" {
  var tape = ramp(), head = Head(HeadSetting { distance: 5500 })
  tape.cut(Stretch { near: 4000, far: 5300 })
  tape.flip()
  tape.splice_back()
  levels = List.filled_by(1001, _ => {
    head.play(tape, 0.0, 1.0)
    tape.step(:forward)
    head.level
  })

  // The splice arrives after 200 steps. Next comes what lay at 4000, and then at 4001.
  expect levels[100] == 3200
  expect levels[200].abs() < 150 and levels[201].abs() < 400
  expect levels[1000] == 8 * (4799 - 5000)
}

// In quarters of normal speed, up to the most that the reel or a head can reach.
type Pace = Int where -24 <= it <= 24

test "a head has lifted by the time a splice reaches it, however the two are moving" (
  tape_pace: Pace,
  head_pace: Pace,
) {
  (speed, slide) = (F64(tape_pace) / 4.0, F64(head_pace) / 4.0)
  if speed == slide { return }

  // The level is about 4000 on both sides of this splice.
  var tape = ramp()
  tape.cut(Stretch { near: 5500, far: 5501 })

  // To the head, it's all the same if the tape stays put and the head makes up the difference.
  side = if speed > slide { 1.0 } else { -1.0 }
  var head = Head { distance: 5500.0 + 200.0 * side, slide }
  head.play(tape, 0.0, speed)
  expect head.level > 2000
  while (head.distance - 5500.0) * side > 0.0 {
    head.distance += slide - speed
    head.play(tape, 0.0, speed)
  }

  expect head.level < 250
}
