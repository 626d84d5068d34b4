// Listens to the tape while it's being edited.
import ../rules/tape { Stretch, Tape }
import ./controls { Controls }
import ./listening { biggest_step }
import ./machine { Command, Machine }
import ./playing { adjust, drone, listen }

// From 0.10 to 0.41 seconds, which has head 1 in it.
const under_head = Stretch { near: 3200, far: 13_120 }

test "cutting and splicing under a head doesn't click" {
  var machine = drone(), sound = listen(edit machine, 100ms)
  for _ in 0..10 {
    machine.obey(:cut(under_head))
    sound += listen(edit machine, 313ms)
    expect machine.tape.length() == 143_680
    machine.obey(:splice_back)
    sound += listen(edit machine, 271ms)
    expect machine.tape.length() == 153_600
  }

  expect biggest_step(sound) <= 0.01
}

test "a cut, two flips and a splice that come together leave the loop as it was" {
  var machine = drone()
  is_running = each(true, false)
  adjust(edit machine, (edit it) => it.is_running = is_running)
  _ = listen(edit machine, 3s)
  var untouched = copy machine
  for command in [Command.cut(under_head), :flip, :flip, :splice_back] { machine.obey(command) }
  _ = listen(edit machine, 10ms)
  _ = listen(edit untouched, 10ms)
  expect lies_alike(machine.tape, untouched.tape) and machine.tape.grain(0, 153_599) is not none
}

fn lies_alike(tape: Tape, other: Tape) -> Bool {
  for place in 0..tape.length() {
    if tape.beneath(place) != other.beneath(place) { return false }
  }

  tape.length() == other.length() and tape.offcut == other.offcut
}

// Most places are in the first half second, near head 1. The rest are all round the loop.
type Place = Int where 1 <= it <= 60

fn distance_of(place: Place) -> Int {
  if place <= 40 { 401 * place } else { 7001 * (place - 40) }
}

type Edit =
  | cut(near: Place, size: Place)
  | flip
  | splice_back
  | splice_at(Place)
  | throw_away
  | fresh_tape

// Gives an edit to the machine, and makes it at once on a plain tape.
fn make_edit(step: Edit, edit machine: Machine, edit tape: Tape) {
  match step {
    :cut(near, size) => {
      stretch = Stretch { near: distance_of(near), far: distance_of(near) + distance_of(size) }
      machine.obey(:cut(stretch))
      tape.cut(stretch)
    }
    :flip => {
      machine.obey(:flip)
      tape.flip()
    }
    :splice_back => {
      machine.obey(:splice_back)
      tape.splice_back()
    }
    :splice_at(place) => {
      machine.obey(:splice_at(distance_of(place)))
      tape.splice_at(min(distance_of(place), tape.length()))
    }
    :throw_away => {
      machine.obey(:throw_away)
      tape.throw_away()
    }
    :fresh_tape => {
      machine.obey(:fresh_tape)
      tape = Tape()
    }
  }
}

test "no edit clicks, wherever it falls and however soon it comes" (edits: [(Edit, u8); 8]) {
  set_time_limit(5m)
  var machine = drone(), tape = Tape(), sound = listen(edit machine, 10ms)
  for (step, pause) in edits {
    make_edit(step, edit machine, edit tape)
    sound += listen(edit machine, Duration.from_ms(pause / 8))
  }

  expect biggest_step(sound + listen(edit machine, 400ms)) <= 0.01
}

test "every edit is made within 10 ms, and in order, however soon it comes" (
  edits: [(Edit, u8); 8],
) {
  set_time_limit(5m)

  // The tape is stopped, so that it makes no difference just when an edit is made.
  var machine = Machine(Controls { is_running: false, is_recording: false })
  machine.run_unheard(80_000)
  var tape = copy machine.tape
  for (step, pause) in edits {
    machine.run_unheard(pause)
    make_edit(step, edit machine, edit tape)
  }

  _ = listen(edit machine, 10ms)
  expect lies_alike(machine.tape, tape)
}

test "an edit that's behind every head, or that's refused, makes no difference to the sound" {
  var machine = drone(), untouched = copy machine
  behind = Stretch { near: 81_920, far: 120_320 }
  for command in [Command.splice_at(5), :cut(behind), :cut(under_head), :flip, :splice_back] {
    machine.obey(command)
    expect listen(edit machine, 20ms) == listen(edit untouched, 20ms)
  }
}
