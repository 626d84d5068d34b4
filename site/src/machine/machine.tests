import ./controls { HeadName }
import ./listening { biggest_step, brightness, hertz, peak, samples_in }
import ./playing { Speaker, after_a_tap, hear, levels_on, low_note }

// The heads are 0.3, 0.75 and 1.2 seconds from the record head.
const plain = Controls { wobble: 0, feedback: 0, volume: 100 }

fn solo(name: HeadName) -> Controls {
  var controls = plain
  for other in HeadName.all { controls.head(other).is_on = other == name }
  controls
}

// When each sound begins, in milliseconds, to within 50.
fn onsets(sound: [F64]) -> List<Int> {
  var times = List<Int>(), was_loud = false
  for i, window in sound.chunks(samples_in(50ms)).list() {
    is_loud = peak(window) > 0.008
    if is_loud and not was_loud { times.push(i * 50) }
    was_loud = is_loud
  }

  times
}

test "a note echoes as it reaches each head, and again on the next lap" {
  var machine = after_a_tap(plain)
  expect onsets(hear(edit machine, 7s, each(Speaker.left, :right)))
    == [0, 300, 750, 1200, 5100, 5550, 6000]
}

test "a muted head is silent, and a head that has moved plays from its new place" {
  var moved = solo(:two)
  moved.head(:two).distance = 64_160
  var machine = after_a_tap(solo(:two))
  machine.obey(:adjust(moved))
  expect onsets(hear(edit machine, 3s, each(Speaker.left, :right))) == [0, 2000]
}

test "each speaker plays just the heads that are switched on" {
  var controls = plain, expected: List<Int> = [0]
  for i, delay in [300, 750, 1200] {
    controls.heads[i].is_on = each(true, false)
    if controls.heads[i].is_on { expected.push(delay) }
  }

  var machine = after_a_tap(controls)
  expect onsets(hear(edit machine, 2s, each(Speaker.left, :right))) == expected
}

test "each lap is darker and quieter than the one before" {
  var machine = after_a_tap(solo(:three))
  _ = hear(edit machine, 1s)
  [first, second, third] =
    List.filled_by(3, _ => hear(edit machine, 4800ms)) else panic("three laps")
  expect brightness(second) < 0.8 * brightness(first)
  expect brightness(third) < 0.9 * brightness(second)
  expect 0.0 < peak(third) < peak(second) < peak(first)
}

test "feedback repeats a note at the distance of the head that it's taken from" {
  var machine = after_a_tap(Controls { ..solo(:one), feedback: 80, source: :two })
  expect onsets(hear(edit machine, 2s)) == [0, 300, 1050, 1800]
}

test "feedback over 100% builds up, and is held at the safe level" {
  var machine = after_a_tap(Controls { ..plain, feedback: 130, darkening: 0 })
  sound = hear(edit machine, 5s)
  expect peak(sound[samples_in(4s)..]) == 0.5 and peak(sound) == 0.5
  expect machine.tape.samples.map(sample => sample.level.abs()).max() == 16_384
}

test "three heads on the same runaway echo are held at the safe level in each speaker" {
  var controls = Controls { ..plain, feedback: 130, darkening: 0 }
  for edit head in controls.heads { head.distance = 9600 }
  var machine = after_a_tap(controls)
  expect peak(hear(edit machine, 5s, each(Speaker.left, :right))) == 0.5
}

test "feedback under 100% dies away, even at full sustain" {
  var machine = after_a_tap(Controls { ..plain, feedback: each(40, 90), sustain: 100 })
  start = hear(edit machine, 12s)
  expect peak(hear(edit machine, 4800ms)) < 0.25 * peak(start)
}

test "pushing the reel bends what's already recorded" {
  var machine = Machine(solo(:three))
  machine.obey(:press(low_note))
  _ = hear(edit machine, 4800ms)
  machine.obey(:release(low_note))
  machine.obey(:adjust(Controls { ..solo(:three), hand: :pushing }))
  _ = hear(edit machine, 1500ms)
  expect hertz(hear(edit machine, 1s)).is_near(165.0, 1.0)
}

test "stopped tape is silent, until a head slides over a mark" {
  var stopped = Controls { ..solo(:three), is_running: false }
  var machine = after_a_tap(solo(:three))
  _ = hear(edit machine, 1100ms)
  machine.obey(:adjust(stopped))
  _ = hear(edit machine, 2s)
  expect machine.tape.beneath(38_400).level != 0
  expect peak(hear(edit machine, 100ms)) == 0.0

  stopped.head(:three).distance = 44_000
  machine.obey(:adjust(stopped))
  expect peak(hear(edit machine, 300ms)) > 0.05
}

test "a sliding head that a cut has stopped is silent on stopped tape" {
  var stopped = Controls { ..solo(:three), is_running: false }
  var machine = Machine(solo(:three))
  machine.obey(:press(low_note))
  _ = hear(edit machine, 4800ms)
  machine.obey(:release(low_note))
  machine.obey(:adjust(stopped))
  _ = hear(edit machine, 3s)
  stopped.head(:three).distance = 150_000
  machine.obey(:adjust(stopped))
  expect peak(hear(edit machine, 500ms)) > 0.01

  machine.obey(:cut(Stretch { near: 10_000, far: 50_000 }))
  machine.finish_edits()
  sound = hear(edit machine, 100ms)
  expect machine.heads[2].distance == 110_400.0 and machine.tape.beneath(110_400).level != 0
  expect peak(sound) == 0.0
}

test "with recording off, a whole lap leaves the tape just as it was" {
  var machine = after_a_tap(Controls {})
  _ = hear(edit machine, 1s)
  machine.obey(:adjust(Controls { is_recording: false }))
  _ = hear(edit machine, 50ms)
  before = machine.tape.samples
  machine.obey(:press(Note { voice: :bell, pitch: 60 }))
  _ = hear(edit machine, 5s)
  expect machine.tape.samples == before
}

test "the tape moves as far as the reel, and just what passed the record head is recorded over" {
  (speed, controls) = each(
    (1.0, plain),
    (2.5, Controls { ..plain, speed: 200, hand: :pushing }),
    (0.0, Controls { ..plain, is_running: false }),
    (-0.5, Controls { ..plain, is_running: false, hand: :braking }),
  )
  var machine = Machine(controls)
  _ = hear(edit machine, 3s)
  machine.obey(:fresh_tape)
  machine.finish_edits()
  start = machine.travel
  _ = hear(edit machine, 500ms)
  moved = (speed * 16_000.0).to_int_clamped()
  expect (machine.travel - start).is_near(F64(moved), 0.001)
  expect machine.tape.beneath(moved).serial == 0

  // Copying a sample adds one to its age, even if it's silent. None is copied going backward.
  for i, sample in machine.tape.samples {
    expect sample.serial == i and sample.age == if 1 <= i <= moved { 1 } else { 0 }
  }
}

// The sharpest corner in the first half second of a held bass note, as it lies on the tape.
fn sharpest_corner(controls: Controls) -> Int {
  var machine = Machine(controls)
  machine.obey(:press(low_note))
  _ = hear(edit machine, 1s)
  levels = machine.tape.samples[1000..16_000].map(sample => sample.level)
  corners = List.filled_by(levels.size - 2, i => levels[i] - 2 * levels[i + 1] + levels[i + 2])
  corners.map(Int.abs).max() else panic("there are thousands")
}

test "wobbling tape records without crackle" {
  steady = Controls { ..plain, feedback: 80, darkening: 0 }
  expect sharpest_corner(Controls { ..steady, wobble: 100 }) < 2 * sharpest_corner(steady)
}

test "the riff keeps time, and starts from the top when it's turned on again" {
  var dry = plain
  for edit head in dry.heads { head.is_on = false }
  var machine = Machine(Controls { ..dry, is_riffing: true })
  expect onsets(hear(edit machine, 3s)) == [0, 900, 1350, 2400]
  machine.obey(:adjust(dry))
  expect onsets(hear(edit machine, 2s)).is_empty()
  machine.obey(:adjust(Controls { ..dry, is_riffing: true }))
  expect onsets(hear(edit machine, 3s)) == [0, 900, 1350, 2400]
}

test "in a flipped stretch, the echoes swell up before their note" {
  var machine = after_a_tap(Controls { ..solo(:one), feedback: 60 })
  _ = hear(edit machine, 2s)
  machine.obey(:adjust(Controls { ..solo(:one), is_recording: false }))
  machine.obey(:cut(Stretch { near: samples_in(1100ms), far: samples_in(2s) }))
  machine.obey(:flip)
  machine.obey(:splice_back)

  // The stretch holds the note and two repeats, and is back at the head after 5.1 seconds in all.
  _ = hear(edit machine, 3100ms)
  peaks = List.filled_by(3, _ => peak(hear(edit machine, 300ms)))
  expect 0.0 < 1.5 * peaks[0] < peaks[1] and 1.5 * peaks[1] < peaks[2]
}

test "a splice in the middle of a note passes a head without a click" {
  var machine = Machine(solo(:three))
  machine.obey(:press(low_note))
  _ = hear(edit machine, 600ms)
  machine.obey(:release(low_note))

  // This is half a wave, so the two ends don't meet.
  machine.obey(:cut(Stretch { near: 3080, far: 3225 }))
  machine.finish_edits()
  expect (machine.tape.beneath(3079).level - machine.tape.beneath(3080).level).abs() > 6000
  sound = hear(edit machine, 1500ms)
  expect biggest_step(sound) < 0.01
}

test "a splice doesn't click at double speed either" {
  var machine = Machine(solo(:three))
  machine.obey(:press(low_note))
  _ = hear(edit machine, 600ms)
  machine.obey(:release(low_note))
  machine.obey(:cut(Stretch { near: 3080, far: 3225 }))
  machine.obey(:adjust(Controls { ..solo(:three), speed: 200, is_recording: false }))
  expect biggest_step(hear(edit machine, 12s)) < 0.02
}

test "an offcut doesn't click when it goes back into a note that was played over its join" {
  var machine = Machine(solo(:three))
  machine.obey(:cut(Stretch { near: 82_560, far: 120_960 }))
  machine.obey(:press(low_note))
  _ = hear(edit machine, 2s)
  machine.obey(:release(low_note))
  _ = hear(edit machine, 650ms)
  machine.obey(:splice_back)
  expect biggest_step(hear(edit machine, 6s)) < 0.01
}

test "switching Record off in the middle of a note leaves no click on the tape" {
  var machine = Machine(plain)
  machine.obey(:press(low_note))
  _ = hear(edit machine, 502ms)
  machine.obey(:adjust(Controls { ..plain, is_recording: false }))
  _ = hear(edit machine, 500ms)
  expect biggest_step(levels_on(machine)) < 500.0
}

type Move =
  | cut(near: u8, far: u8)
  | flip
  | flip_in_place(near: u8, far: u8)
  | splice_back
  | splice_at(u8)
  | slide(HeadName, u8)
  | scratch(i16)

fn command_for(move: Move, take controls: Controls) -> Command {
  match move {
    :cut(near, far) => :cut(Stretch { near: 600 * Int(near), far: 600 * Int(far) })
    :flip => :flip
    :flip_in_place(near, far) =>
      :flip_in_place(Stretch { near: 600 * Int(near), far: 600 * Int(far) })
    :splice_back => :splice_back
    :splice_at(place) => :splice_at(1 + 600 * Int(place))
    :scratch(samples) => :turn_reel(F64(samples))
    :slide(name, place) => {
      controls.head(name).distance = 3200 + 577 * Int(place)
      :adjust(controls)
    }
  }
}

test "after any session of cutting and scratching, every bit of tape is there" (moves: [Move; 12]) {
  set_time_limit(5m)
  var machine = Machine(Controls { feedback: 130, is_riffing: true, hand: :holding })
  for move in moves {
    machine.obey(command_for(move, machine.controls))
    expect peak(hear(edit machine, 30ms)) <= 0.5
  }

  machine.obey(:splice_back)
  machine.finish_edits()
  var found = List.filled(153_600, 0)
  for sample in machine.tape.samples { found[sample.serial] += 1 }
  expect found.all(count => count == 1)
}

test "fresh tape gets no trace of the note that was passing the record head" {
  var machine = after_a_tap(plain)
  _ = hear(edit machine, 4820ms)
  machine.obey(:fresh_tape)
  expect peak(hear(edit machine, 1s)) == 0.0
}

fn second_lap(controls: Controls) -> List<F64> {
  var machine = after_a_tap(controls)
  _ = hear(edit machine, 5s)
  hear(edit machine, 2s)
}

test "volume and sustain scale the second lap, and darkening dulls it" {
  usual = second_lap(plain)
  expect (peak(second_lap(Controls { ..plain, volume: 50 })) / peak(usual)).is_near(0.5, 0.01)
  expect (peak(second_lap(Controls { ..plain, sustain: 45 })) / peak(usual)).is_near(0.5, 0.01)
  expect brightness(second_lap(Controls { ..plain, darkening: 100 })) < 0.9 * brightness(usual)
}
