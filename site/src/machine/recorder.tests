import ../rules/tape { Stretch }
import ./controls { Hand }
import ./listening { biggest_step, peak }
import ./machine { Command, Machine }
import ./playing {
  adjust, after_a_tap, between_blades, drone, hear, levels_on, low_note, one_head, tap,
}
import ./synth { Note }

test "scratching a note under the record head leaves it whole, and a key is heard meanwhile" {
  var machine = after_a_tap(Controls { wobble: 0 })
  _ = hear(edit machine, 150ms)
  adjust(edit machine, (edit it) => it.hand = :holding)
  _ = hear(edit machine, 1s)
  before = machine.tape.samples
  for _ in 0..4 {
    for samples in [-12_000.0, 12_000.0] {
      machine.obey(:turn_reel(samples))
      _ = hear(edit machine, 400ms)
    }

    machine.obey(:press(low_note))
  }

  expect peak(hear(edit machine, 100ms)) > 0.2
  machine.obey(:release(low_note))
  _ = hear(edit machine, 1s)
  expect machine.tape.samples == before and machine.controls.is_recording

  adjust(edit machine, (edit it) => it.hand = :off)
  _ = hear(edit machine, 1s)
  start = machine.tape.at
  machine.obey(:press(low_note))
  _ = hear(edit machine, 100ms)
  expect peak(levels_on(machine)[start..]) > 9000.0
}

test "no winding of a held reel changes a sample" (turns: [i16; 6], feedback: u8) {
  set_time_limit(5m)
  var machine = Machine(Controls { feedback: Int(feedback) % 131, is_riffing: true })
  machine.obey(:press(low_note))
  _ = hear(edit machine, 200ms)
  adjust(edit machine, (edit it) => it.hand = :holding)
  _ = hear(edit machine, 5ms)
  before = machine.tape.samples
  for turn in turns {
    machine.obey(:turn_reel(F64(turn)))
    _ = hear(edit machine, 100ms)
  }

  expect machine.tape.samples == before
}

test "tape that runs backward is never recorded on, whatever drives it" {
  var machine = Machine(Controls { is_running: false, hand: each(:braking, :holding) })
  machine.obey(:press(low_note))
  machine.obey(:turn_reel(-200_000.0))
  _ = hear(edit machine, 500ms)
  before = machine.tape.samples
  adjust(edit machine, (edit it) => it.hand = :off)
  _ = hear(edit machine, 500ms)
  expect machine.motor.speed < 0.0 and machine.tape.samples == before
}

test "pausing and resuming leave no click on the tape, at any point of a wave" {
  set_time_limit(5m)
  (hand, feedback) = each((Hand.holding, 0), (:holding, 130), (:braking, 0))
  var running = drone()
  running.obey(:adjust(Controls { ..one_head(), feedback, sustain: 0, darkening: 100 }))
  if feedback > 0 { running.obey(:press(low_note)) }
  _ = hear(edit running, 1500ms)
  expect running.recorder.is_reined_in() == (feedback > 0)

  // This leaves out the record head's own place, where the last lap meets this one.
  var levels = levels_on(running)
  levels.rotate_left(running.tape.at + 1)
  steady = biggest_step(levels)

  for _ in 0..10 {
    running.run_unheard(29)
    var machine = copy running
    machine.obey(:adjust(Controls { ..running.controls, hand, is_running: hand is :holding }))
    _ = hear(edit machine, if hand is :holding { 30ms } else { 2s })
    machine.obey(:adjust(running.controls))
    _ = hear(edit machine, 200ms)
    adjust(edit machine, (edit it) => it.is_recording = false)
    _ = hear(edit machine, 100ms)
    expect biggest_step(levels_on(machine)) < 1.5 * steady
  }
}

test "a flipped note is heard once in full, though the record head erases all else" {
  (flips, feedback) = each((1, 0), (2, 0), (1, 100))
  var machine = Machine(Controls { ..one_head(), sustain: 0 })
  _ = hear(edit machine, 100ms)
  tap(edit machine)
  _ = hear(edit machine, 290ms)
  first_echo = peak(hear(edit machine, 3010ms))
  expect first_echo.is_near(0.15, 0.01)

  machine.obey(:cut(between_blades))
  for _ in 0..flips { machine.obey(:flip) }
  machine.obey(:splice_back)
  adjust(edit machine, (edit it) => it.feedback = feedback)
  heard = peak(hear(edit machine, 4800ms)) / first_echo
  if feedback == 100 {
    expect heard > 0.95
  } else {
    expect if flips == 1 { heard.is_near(1.0, 0.05) } else { heard == 0.0 }
    expect peak(hear(edit machine, 4800ms)) == 0.0
  }
}

// A tapped note is cut out of blank tape, and flipped. Head 3 is fed back, and is too far from the
// record head to repeat any of the offcut while that's passing.
fn with_flipped_offcut() -> Machine {
  var machine = after_a_tap(Controls { ..one_head(), source: :three })
  _ = hear(edit machine, 1500ms)
  machine.obey(:cut(Stretch { near: 30_000, far: 50_000 }))
  machine.obey(:flip)
  _ = hear(edit machine, 10ms)
  machine
}

// An offcut that's spliced in is the last of the tape's samples.
fn run_past_offcut(edit machine: Machine) {
  while machine.tape.at < 150_000 { machine.run_unheard(100) }
  while machine.tape.at >= 150_000 { machine.run_unheard(100) }
}

test "a flipped offcut passes the record head untouched just once, however the faders are set" (
  faders: [u8; 4],
  place: u16?,
) {
  set_time_limit(5m)
  var machine = with_flipped_offcut()
  offcut = machine.tape.offcut
  machine.obey(
    if place is some(distance) { :splice_at(45_000 + Int(distance)) } else { :splice_back }
  )

  // It gets past head 3 before any of it can be fed back.
  _ = hear(edit machine, 300ms)
  machine.obey(:adjust(Controls {
    ..machine.controls,
    feedback: Int(faders[0]) % 131,
    sustain: Int(faders[1]) % 101,
    darkening: Int(faders[2]) % 101,
    speed: 200 - Int(faders[3]) % 151,
  }))

  run_past_offcut(edit machine)
  expect machine.tape.samples[133_600..] == offcut
  adjust(edit machine, (edit it) => it.feedback = 0)
  run_past_offcut(edit machine)
  expect peak(levels_on(machine)[133_600..]) < peak(offcut.map(sample => F64(sample.level)))
}

test "notes and feedback are added to a flipped offcut, as they are to blank tape" {
  var flipped = with_flipped_offcut(), erased = copy flipped
  erased.obey(:flip)
  offcut = flipped.tape.offcut
  [with_offcut, without] = [flipped, erased].map(start => {
    var machine = copy start

    // Here both have splices, for which the head that's fed back will lift.
    machine.obey(:splice_at(60_000))
    machine.obey(:adjust(Controls { ..one_head(), feedback: 20, sustain: 0 }))
    machine.obey(:press(Note { voice: :skank, pitch: 60 }))
    run_past_offcut(edit machine)
    levels_on(machine)[133_600..].list()
  }) else panic("two machines")

  // Head 1 begins to feed back the offcut's own note only after this.
  expect peak(without) > 1000.0
  for i in 0..18_000 {
    expect with_offcut[i].is_near(without[i] + F64(offcut[i].level), 1.5)
  }
}

test "a lap with Record off is a flipped offcut's first pass, but a scratch isn't" {
  var machine = with_flipped_offcut()
  offcut = machine.tape.offcut
  machine.obey(:splice_back)
  erasing = Controls { ..machine.controls, sustain: 0 }
  is_scratched = each(true, false)
  if is_scratched {
    machine.obey(:adjust(Controls { ..erasing, hand: :holding }))
    for samples in [130_000.0, -130_000.0] {
      _ = hear(edit machine, 2s)
      machine.obey(:turn_reel(samples))
    }

    _ = hear(edit machine, 2s)
  } else {
    machine.obey(:adjust(Controls { ..erasing, is_recording: false }))
    run_past_offcut(edit machine)
  }

  machine.obey(:adjust(erasing))
  run_past_offcut(edit machine)
  expect if is_scratched {
    machine.tape.samples[133_600..] == offcut
  } else {
    peak(levels_on(machine)) == 0.0
  }
}

test "a flipped offcut doesn't click, though it's wound back halfway through its first pass" {
  var machine = drone()
  for command in [Command.cut(between_blades), :flip, :splice_back] { machine.obey(command) }
  erasing = Controls { ..one_head(), sustain: 0 }
  machine.obey(:adjust(erasing))
  var sound = hear(edit machine, 1500ms + each(0ms, 2ms))
  machine.obey(:adjust(Controls { ..erasing, hand: :braking, is_running: false }))
  sound += hear(edit machine, 1s)
  machine.obey(:adjust(erasing))
  expect biggest_step(sound + hear(edit machine, 2s)) <= 0.01
}
