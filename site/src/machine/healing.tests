// Listens to splices as they're recorded over.
import ../rules/lap { Lap }
import ../rules/tape { Stretch }
import ./controls { Controls, Hand }
import ./listening { biggest_jump, biggest_step, peak }
import ./machine { Machine }
import ./playing {
  Speaker, adjust, between_blades, drone, drone_on_all_heads, hear, low_note, one_head,
}
import ./snapshot { Snapshot }

fn splices_drawn(machine: Machine) -> Int {
  Snapshot.of(machine).marks.count(mark => mark.grain is none)
}

fn saved_loop(machine: Machine) -> List<F64> {
  Lap.of(machine.tape, is_recording: not machine.recorder.is_faded_out())
    .dipped()
    .map(level => F64(level))
}

// Holds a note for over a lap, and gives what's heard on a later one.
fn echo_of_new_note(edit machine: Machine) -> List<F64> {
  machine.obey(:press(low_note))
  _ = hear(edit machine, 5500ms)
  adjust(edit machine, (edit it) => it.is_recording = false)
  machine.obey(:release(low_note))
  _ = hear(edit machine, 1s)
  hear(edit machine, 4800ms)
}

test "however often the loop was flipped, a note that's recorded two laps later has no gap" {
  set_time_limit(2m)
  var machine = Machine(Controls { ..one_head(), sustain: 0 }), unflipped = copy machine
  for _ in 0..each(10, 100) {
    machine.obey(:flip_in_place(between_blades))
    _ = hear(edit machine, 170ms)
  }

  expect splices_drawn(machine) > 5
  _ = hear(edit machine, 10s)
  expect splices_drawn(machine) == 0

  _ = hear(edit unflipped, 1s)
  whole = echo_of_new_note(edit unflipped)
  expect echo_of_new_note(edit machine) == whole and peak(whole) > 0.05
  expect saved_loop(machine).sorted() == saved_loop(unflipped).sorted()
}

test "splices stay while Record is off, and heal without a click once it's on" {
  set_time_limit(2m)
  speaker = each(Speaker.left, :right)
  var machine = drone_on_all_heads()
  steady = biggest_step(hear(edit machine, 4800ms, speaker))
  machine.obey(:flip_in_place(between_blades))
  flipped = machine.tape.samples
  var sound = hear(edit machine, 14_400ms, speaker)
  expect splices_drawn(machine) == 2 and machine.tape.samples == flipped

  machine.obey(:adjust(Controls {
    ..machine.controls,
    sustain: 100,
    darkening: 0,
    is_recording: true,
  }))

  sound += hear(edit machine, 14_400ms, speaker)
  expect splices_drawn(machine) == 0 and biggest_step(sound) <= 1.5 * steady
  file = saved_loop(machine)
  expect file.size == 153_600 and biggest_jump(file) <= 600.0 and peak(file) > 5000.0
}

test "an offcut finds its own join after that has healed, and doesn't click there" {
  set_time_limit(2m)
  var machine = drone()
  machine.obey(:adjust(one_head()))
  machine.obey(:cut(between_blades))
  var sound = hear(edit machine, 10_800ms)
  expect splices_drawn(machine) == 0

  machine.obey(:splice_back)
  machine.finish_edits()
  first = machine.tape.samples[0].serial
  for i, sample in machine.tape.samples { expect sample.serial == (first + i) % 153_600 }
  expect machine.tape.length() == 153_600 and splices_drawn(machine) == 2
  expect biggest_step(hear(edit machine, 10s)) <= 0.01 and biggest_step(sound) <= 0.01
  expect splices_drawn(machine) == 0
}

// These are small, so that splices meet each other, and come while the record head is changing.
type Few = Int where 1 <= it <= 400

// Each stretch ends `ahead` samples short of the record head, to which it's coming.
type Step =
  | flip_in_place(ahead: Few, size: Few)
  | cut(ahead: Few, size: Few)
  | flip
  | splice_back
  | splice_at(ahead: Few)
  | switch_record
  | handle(Hand)

fn take_step(step: Step, edit machine: Machine) {
  end = machine.tape.length() + 1
  match step {
    :flip_in_place(ahead, size) =>
      machine.obey(:flip_in_place(Stretch { near: end - ahead - size, far: end - ahead }))
    :cut(ahead, size) => machine.obey(:cut(Stretch { near: end - ahead - size, far: end - ahead }))
    :flip => machine.obey(:flip)
    :splice_back => machine.obey(:splice_back)
    :splice_at(ahead) => machine.obey(:splice_at(end - ahead))
    :switch_record => adjust(edit machine, (edit it) => it.is_recording = not it.is_recording)
    :handle(hand) => adjust(edit machine, (edit it) => it.hand = hand)
  }
}

test "whatever made a splice, and whenever, two laps of recording heal it, and it never clicks" (
  steps: [(Step, Few); 8],
  sustain: u8,
  has_feedback: Bool,
) {
  set_time_limit(5m)
  var machine = drone()
  recording = Controls {
    ..one_head(),
    sustain: 100 - Int(sustain) % 101,
    feedback: if has_feedback { 35 } else { 0 },
  }

  machine.obey(:adjust(recording))
  _ = hear(edit machine, 100ms)
  for (step, pause) in steps {
    take_step(step, edit machine)
    machine.run_unheard(pause - 1)
  }

  machine.obey(:adjust(recording))
  for _ in 0..2 {
    expect biggest_jump(saved_loop(machine)) <= 600.0
    expect biggest_step(hear(edit machine, 4900ms)) <= 0.01
  }

  expect not machine.tape.has_splice(0, machine.tape.length())
  expect biggest_jump(saved_loop(machine)) <= 600.0
}

test "a splice heals though the tape round it is flipped, and so spared, before every pass" {
  var machine = Machine(one_head())
  machine.obey(:flip_in_place(between_blades))
  for _ in 0..2 {
    machine.obey(:flip_in_place(Stretch { near: 60_000, far: 140_000 }))
    _ = hear(edit machine, 4800ms)
  }

  expect not machine.tape.has_splice(60_001, 139_999)
}

test "nothing heals while Record is off, the reel is held or the tape runs backward" {
  controls = each(
    Controls { is_recording: false },
    Controls { hand: :holding },
    Controls { hand: :braking, is_running: false },
  )
  var machine = Machine(controls)
  _ = hear(edit machine, 1s)
  machine.obey(:flip_in_place(between_blades))
  machine.obey(:turn_reel(if controls.hand is :holding { 400_000.0 } else { 0.0 }))
  start = machine.travel
  _ = hear(edit machine, 10s)
  expect (machine.travel - start).abs() > 153_600.0 and splices_drawn(machine) == 2
}
