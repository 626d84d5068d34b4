test "a recorded sample travels away from the record head, and is back after one lap" {
  var tape = Tape()
  tape.record(900, Ink { note: 60 })
  for _ in 0..5 { tape.step(:forward) }
  expect [4, 5, 6].map(distance => tape.beneath(distance).level) == [0, 900, 0]
  for _ in 5..full_length { tape.step(:forward) }
  expect tape.beneath(0) == Sample { level: 900, ink: Ink { note: 60 }, serial: 0 }
}

test "running backward takes a sample round the other way" {
  var tape = Tape()
  tape.record(900, Ink {})
  tape.step(:backward)
  expect tape.beneath(full_length - 1).level == 900
}
