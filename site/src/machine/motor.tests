import ./listening { samples_in }

const steady = Controls { wobble: 0 }

// Returns how many samples of tape went by.
fn run(edit motor: Motor, controls: Controls, time: Duration) -> F64 {
  var travel = 0.0
  for _ in 0..samples_in(time) {
    motor.advance(controls)
    travel += motor.speed
  }

  travel
}

fn settled_speed(controls: Controls) -> F64 {
  var motor = Motor()
  _ = run(edit motor, controls, 3s)
  motor.speed
}

expect settled_speed(Controls { ..steady, speed: 200 }) == 2.0
expect settled_speed(Controls { ..steady, is_running: false }) == 0.0
expect settled_speed(Controls { ..steady, hand: :braking }) == 0.5
expect settled_speed(Controls { ..steady, hand: :pushing }) == 1.5
expect settled_speed(Controls { ..steady, hand: :holding }) == 0.0

test "a held reel goes as far as the hand turns it, and picks up speed when it's let go" {
  held = Controls { ..steady, hand: :holding }
  var motor = Motor()
  _ = run(edit motor, held, 2s)
  motor.turn_by_hand(-5000.0)
  expect run(edit motor, held, 1s).is_near(-5000.0, 1.0)
  _ = run(edit motor, steady, 2s)
  expect motor.speed.is_near(1.0, 1e-6)
}

// Tape that crept on would bring another stretch between the blades for a second flip.
test "the tape is still a moment after the gauge has come down to 0%" {
  running = Controls { speed: each(50, 100, 200), wobble: each(0, 100) }
  stopped = each(Controls { ..running, is_running: false }, Controls { ..running, hand: :holding })
  var motor = Motor()
  _ = run(edit motor, running, 2s)
  while motor.speed >= 0.005 { motor.advance(stopped) }
  _ = run(edit motor, stopped, 100ms)
  expect run(edit motor, stopped, 2s) < 0.01
}
