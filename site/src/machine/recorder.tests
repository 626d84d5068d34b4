import ./listening { peak }
import ./playing { adjust, after_a_tap, levels_on, listen, low_note }

test "scratching a note under the record head leaves it whole, and a key is heard meanwhile" {
  var machine = after_a_tap(Controls { wobble: 0 })
  _ = listen(edit machine, 150ms)
  adjust(edit machine, (edit it) => it.hand = :holding)
  _ = listen(edit machine, 1s)
  before = machine.tape.samples
  for _ in 0..4 {
    for samples in [-12_000.0, 12_000.0] {
      machine.obey(:turn_reel(samples))
      _ = listen(edit machine, 400ms)
    }

    machine.obey(:press(low_note))
  }

  expect peak(listen(edit machine, 100ms)) > 0.2
  machine.obey(:release(low_note))
  _ = listen(edit machine, 1s)
  expect machine.tape.samples == before and machine.controls.is_recording

  adjust(edit machine, (edit it) => it.hand = :off)
  _ = listen(edit machine, 1s)
  start = machine.tape.at
  machine.obey(:press(low_note))
  _ = listen(edit machine, 100ms)
  expect peak(levels_on(machine)[start..]) > 9000.0
}
