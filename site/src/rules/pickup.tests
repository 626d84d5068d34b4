import ./tape { Ink }

// It has a level of 1000 at a distance of 1, and -200 at a distance of 2.
fn two_samples() -> Tape {
  var recorded = Tape()
  recorded.record(-200, Ink {})
  recorded.step(:forward)
  recorded.record(1000, Ink {})
  recorded.step(:forward)
  recorded
}

const playing = Gap { distance: 1, between: 0, passing: parts, contact: parts }

test "a head between two samples blends them" {
  expect pick_up(two_samples(), playing) == 1000
  expect pick_up(two_samples(), Gap { ..playing, between: parts / 4 }) == 700
  expect pick_up(two_samples(), Gap { ..playing, distance: 3 }) == 0
}

test "crawling tape is fainter" {
  expect pick_up(two_samples(), Gap { ..playing, passing: parts / 8 }) == 500
}
