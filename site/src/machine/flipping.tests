// Listens to a stretch that's flipped in place.
import ../rules/tape { Stretch }
import ./controls { Controls }
import ./listening { biggest_step, peak, samples_in }
import ./machine { Command, Machine }
import ./playing { Speaker, adjust, between_blades, drone, drone_on_all_heads, hear, one_head, tap }

// What's heard from a tap of the skank on, with a flip after `delay`.
fn tap_and_flip(sustain: Int, delay: Duration) -> List<F64> {
  // The page opens with some wobble, which leaves the heads between samples.
  var machine = Machine(Controls {})
  machine.run_unheard(136_000)
  machine.obey(:adjust(Controls { ..one_head(), sustain }))
  _ = hear(edit machine, 1s)
  tap(edit machine)
  sound = hear(edit machine, delay)
  machine.obey(:flip_in_place(between_blades))
  sound + hear(edit machine, 11s - delay)
}

fn peak_between(sound: [F64], from: Duration, to: Duration) -> F64 {
  peak(sound[samples_in(from)..samples_in(to)])
}

test "a note between the blades swells up backward on the next lap, and is then gone" {
  sound = tap_and_flip(0, 3300ms)
  first = peak_between(sound, 300ms, 400ms)
  expect first.is_near(0.146, 0.002) and peak_between(sound, 1s, 5100ms) < 0.001

  swell = [5200ms, 5260ms, 5320ms].map(from => peak_between(sound, from, from + 60ms))
  expect 0.001 < swell[0] < swell[1] < swell[2] and swell[2].is_near(first, 0.001)
  expect peak_between(sound, 5370ms, 5380ms) > 0.1 and peak_between(sound, 5381ms, 11s) == 0.0
}

test "a note that's short of the blades, or past them, keeps its time" {
  sound = tap_and_flip(90, each(1500ms, 4300ms))
  for time in [300ms, 5100ms] {
    expect peak_between(sound, time - 20ms, time) < 0.001
    expect peak_between(sound, time, time + 20ms) > 0.08
  }

  expect peak_between(sound, 1s, 5100ms) < 0.001 and peak_between(sound, 5500ms, 9900ms) < 0.001
}

// The note is between the blades, the tape is still, and the record head will erase what it can.
fn stopped_after_a_tap() -> Machine {
  var machine = Machine(Controls { ..one_head(), sustain: 0 })
  _ = hear(edit machine, 100ms)
  tap(edit machine)
  _ = hear(edit machine, 2800ms)
  adjust(edit machine, (edit it) => it.is_running = false)
  _ = hear(edit machine, 3s)
  machine
}

test "a note that's flipped twice on still tape is erased, as it is with no flips" {
  flips = each(0..5)
  var machine = stopped_after_a_tap()
  for _ in 0..flips { machine.obey(:flip_in_place(between_blades)) }
  adjust(edit machine, (edit it) => it.is_running = true)
  heard = peak(hear(edit machine, 4800ms))
  expect if flips % 2 == 0 { heard == 0.0 } else { heard.is_near(0.15, 0.01) }
}

test "a flip still spares its note after Fresh tape and Undo, and can still be taken back" {
  var machine = stopped_after_a_tap()
  for command in [Command.flip_in_place(between_blades), :fresh_tape, :undo] {
    machine.obey(command)
    _ = hear(edit machine, 100ms)
  }

  is_flipped_back = each(true, false)
  if is_flipped_back { machine.obey(:flip_in_place(between_blades)) }
  adjust(edit machine, (edit it) => it.is_running = true)
  heard = peak(hear(edit machine, 4800ms))
  expect if is_flipped_back { heard == 0.0 } else { heard.is_near(0.15, 0.01) }
  expect peak(hear(edit machine, 4800ms)) == 0.0
}

test "flipping under two heads never clicks or shortens the loop, and nor do the splices click" {
  set_time_limit(2m)
  speaker = each(Speaker.left, :right)
  var machine = drone_on_all_heads(), sound = hear(edit machine, 4800ms, speaker)
  steady = biggest_step(sound)
  for _ in 0..10 {
    machine.obey(:flip_in_place(Stretch { near: 3200, far: 28_800 }))
    for _ in 0..700 {
      sound += hear(edit machine, 1ms, speaker)
      expect machine.tape.length() == 153_600
    }
  }

  expect machine.tape.has_splice(0, 153_599)
  expect biggest_step(sound + hear(edit machine, 4800ms, speaker)) <= 1.5 * steady
}

test "a flip that ends close to a head doesn't click, on either side and at any speed" {
  set_time_limit(2m)
  var running = drone()
  speed = each(100, 200, -200)
  adjust(edit running, (edit it) => it.speed = speed)
  _ = hear(edit running, 1s)
  for gap in [-3201, -3200, -200, -97, -40, -1, 0, 1, 40, 97, 200, 3199, 3200] {
    // Head 1 is at 9600.
    for stretch in [
      Stretch { near: 1000, far: 9600 + gap },
      Stretch { near: 9600 + gap, far: 19_000 },
    ] {
      var machine = copy running
      sound = hear(edit machine, 1ms)
      machine.obey(:flip_in_place(stretch))
      expect biggest_step(sound + hear(edit machine, 150ms)) <= 0.01 * F64(speed.abs() / 100)
    }
  }
}

test "no flip leaves a click in what's recorded and fed back" (flips: [(u8, u8, u8); 4]) {
  set_time_limit(5m)
  var machine = drone()
  machine.obey(:adjust(Controls { ..one_head(), feedback: 35, wobble: 20 }))
  var sound = hear(edit machine, 10ms)
  for (one, other, pause) in flips {
    // These reach from just past the record head to just short of it.
    (near, far) = (600 * Int(min(one, other)) + 1, 600 * Int(max(one, other)) + 600)
    machine.obey(:flip_in_place(Stretch { near, far }))
    sound += hear(edit machine, Duration.from_ms(pause))
  }

  expect biggest_step(sound + hear(edit machine, 5200ms)) <= 0.01
}

test "the heads don't lift for a flip that's clear of them all, or that's refused" {
  var machine = drone_on_all_heads(), untouched = copy machine
  for stretch in [
    between_blades,
    Stretch { near: 14_000, far: 20_000 },
    Stretch { near: 2000, far: 6000 },
    Stretch { near: 9000, far: 153_601 },
  ] {
    machine.obey(:flip_in_place(stretch))
    expect hear(edit machine, 20ms) == hear(edit untouched, 20ms)
  }
}

test "an offcut that was thrown away before a flip comes back to its own join" {
  var machine = drone()
  commands: List<Command> = [
    :cut(between_blades),
    :throw_away,
    :flip_in_place(Stretch { near: 3200, far: 13_120 }),
    :undo,
    :splice_back,
  ]
  for command in commands { machine.obey(command) }
  machine.finish_edits()
  expect machine.tape.length() == 153_600 and machine.tape.grain(3200, 13_119) is some(:backward)
  expect machine.tape.grain(13_120, 153_599) is some(:forward)
}
