import ../rules/tape { Stretch }
import ./controls { Hand }
import ./listening { biggest_step, peak }
import ./machine { Command, Machine }
import ./playing { adjust, after_a_tap, drone, levels_on, listen, low_note, one_head, tap }

test "scratching a note under the record head leaves it whole, and a key is heard meanwhile" {
  var machine = after_a_tap(Controls { wobble: 0 })
  _ = listen(edit machine, 150ms)
  adjust(edit machine, (edit it) => it.hand = :holding)
  _ = listen(edit machine, 1s)
  before = machine.tape.samples
  for _ in 0..4 {
    for samples in [-12_000.0, 12_000.0] {
      machine.obey(:turn_reel(samples))
      _ = listen(edit machine, 400ms)
    }

    machine.obey(:press(low_note))
  }

  expect peak(listen(edit machine, 100ms)) > 0.2
  machine.obey(:release(low_note))
  _ = listen(edit machine, 1s)
  expect machine.tape.samples == before and machine.controls.is_recording

  adjust(edit machine, (edit it) => it.hand = :off)
  _ = listen(edit machine, 1s)
  start = machine.tape.at
  machine.obey(:press(low_note))
  _ = listen(edit machine, 100ms)
  expect peak(levels_on(machine)[start..]) > 9000.0
}

test "no winding of a held reel changes a sample" (turns: [i16; 6], feedback: u8) {
  set_time_limit(5m)
  var machine = Machine(Controls { feedback: Int(feedback) % 131, is_riffing: true })
  machine.obey(:press(low_note))
  _ = listen(edit machine, 200ms)
  adjust(edit machine, (edit it) => it.hand = :holding)
  _ = listen(edit machine, 5ms)
  before = machine.tape.samples
  for turn in turns {
    machine.obey(:turn_reel(F64(turn)))
    _ = listen(edit machine, 100ms)
  }

  expect machine.tape.samples == before
}

test "tape that runs backward is never recorded on, whatever drives it" {
  var machine = Machine(Controls { is_running: false, hand: each(:braking, :holding) })
  machine.obey(:press(low_note))
  machine.obey(:turn_reel(-200_000.0))
  _ = listen(edit machine, 500ms)
  before = machine.tape.samples
  adjust(edit machine, (edit it) => it.hand = :off)
  _ = listen(edit machine, 500ms)
  expect machine.motor.speed < 0.0 and machine.tape.samples == before
}

test "pausing and resuming leave no click on the tape, at any point of a wave" {
  set_time_limit(5m)
  (hand, feedback) = each((Hand.holding, 0), (:holding, 130), (:braking, 0))
  var running = drone()
  running.obey(:adjust(Controls { ..one_head(), feedback, sustain: 0, darkening: 100 }))
  if feedback > 0 { running.obey(:press(low_note)) }
  _ = listen(edit running, 1500ms)
  expect running.recorder.is_reined_in() == (feedback > 0)

  // This leaves out the record head's own place, where the last lap meets this one.
  var levels = levels_on(running)
  levels.rotate_left(running.tape.at + 1)
  steady = biggest_step(levels)

  for _ in 0..10 {
    running.run_unheard(29)
    var machine = copy running
    machine.obey(:adjust(Controls { ..running.controls, hand, is_running: hand is :holding }))
    _ = listen(edit machine, if hand is :holding { 30ms } else { 2s })
    machine.obey(:adjust(running.controls))
    _ = listen(edit machine, 200ms)
    adjust(edit machine, (edit it) => it.is_recording = false)
    _ = listen(edit machine, 100ms)
    expect biggest_step(levels_on(machine)) < 1.5 * steady
  }
}

// This is where the blades are when the page opens.
const between_blades = Stretch { near: 81_920, far: 120_320 }

test "a flipped note is heard once in full, though the record head erases all else" {
  (flips, feedback) = each((1, 0), (2, 0), (1, 100))
  var machine = Machine(Controls { ..one_head(), sustain: 0 })
  _ = listen(edit machine, 100ms)
  tap(edit machine)
  _ = listen(edit machine, 290ms)
  first_echo = peak(listen(edit machine, 3010ms))
  expect first_echo.is_near(0.15, 0.01)

  machine.obey(:cut(between_blades))
  for _ in 0..flips { machine.obey(:flip) }
  machine.obey(:splice_back)
  adjust(edit machine, (edit it) => it.feedback = feedback)
  heard = peak(listen(edit machine, 4800ms)) / first_echo
  if feedback == 100 {
    expect heard > 0.95
  } else {
    expect if flips == 1 { heard.is_near(1.0, 0.05) } else { heard == 0.0 }
    expect peak(listen(edit machine, 4800ms)) == 0.0
  }
}
