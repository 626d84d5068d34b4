// Listens to the tape while it's being edited.
import ../rules/tape { Stretch, Tape }
import ./controls { Controls }
import ./listening { biggest_step }
import ./machine { Command, Machine }
import ./playing { adjust, between_blades, drone, hear, levels_on, low_note, one_head }
import ./snapshot { Snapshot }

// From 0.10 to 0.41 seconds, which has head 1 in it.
const under_head = Stretch { near: 3200, far: 13_120 }

test "cutting and splicing under a head doesn't click" {
  var machine = drone(), sound = hear(edit machine, 100ms)
  for _ in 0..10 {
    machine.obey(:cut(under_head))
    sound += hear(edit machine, 313ms)
    expect machine.tape.length() == 143_680
    machine.obey(:splice_back)
    sound += hear(edit machine, 271ms)
    expect machine.tape.length() == 153_600
  }

  expect biggest_step(sound) <= 0.01
}

test "a cut, two flips and a splice that come together leave the loop as it was" {
  var machine = drone()
  is_running = each(true, false)
  adjust(edit machine, (edit it) => it.is_running = is_running)
  _ = hear(edit machine, 3s)
  var untouched = copy machine
  for command in [Command.cut(under_head), :flip, :flip, :splice_back] { machine.obey(command) }
  _ = hear(edit machine, 10ms)
  _ = hear(edit untouched, 10ms)
  expect lies_alike(machine.tape, untouched.tape) and not machine.tape.has_splice(0, 153_599)
}

fn lies_alike(tape: Tape, other: Tape) -> Bool {
  for place in 0..tape.length() {
    if tape.beneath(place) != other.beneath(place) { return false }
  }

  tape.length() == other.length() and tape.offcut == other.offcut
}

// Most places are in the first half second, near head 1. The rest are all round the loop.
type Place = Int where 1 <= it <= 60

fn distance_of(place: Place) -> Int {
  if place <= 40 { 401 * place } else { 7001 * (place - 40) }
}

type Edit =
  | cut(near: Place, size: Place)
  | flip
  | flip_in_place(near: Place, size: Place)
  | splice_back
  | splice_at(Place)
  | throw_away
  | fresh_tape
  | undo

// `earlier` is the whole tape as it was before the last discard, for as long as that can be undone.
// `is_same_loop` says that only its offcut was discarded.
type Model { tape: Tape, earlier: Tape? = none, is_same_loop: Bool = false }

// Gives an edit to the machine, and makes it at once in the model.
fn make_edit(step: Edit, edit machine: Machine, edit model: Model) {
  edit tape = model.tape
  match step {
    :cut(near, size) => {
      stretch = Stretch { near: distance_of(near), far: distance_of(near) + distance_of(size) }
      machine.obey(:cut(stretch))
      length = tape.length()
      tape.cut(stretch)
      if tape.length() < length { model.earlier = none }
    }
    :flip => {
      machine.obey(:flip)
      tape.flip()
    }
    :flip_in_place(near, size) => {
      stretch = Stretch { near: distance_of(near), far: distance_of(near) + distance_of(size) }
      machine.obey(:flip_in_place(stretch))
      tape.flip_in_place(stretch)

      // Undoing Throw away doesn't undo this.
      if model.is_same_loop and edit model.earlier is some(earlier) {
        scrap = earlier.throw_away()
        earlier.flip_in_place(stretch, keeps_join: true)
        earlier.take_back(scrap)
      }
    }
    :splice_back => {
      machine.obey(:splice_back)
      tape.splice_back()
    }
    :splice_at(place) => {
      machine.obey(:splice_at(distance_of(place)))
      tape.splice_at(min(distance_of(place), tape.length()))
    }
    :throw_away => {
      machine.obey(:throw_away)
      if not tape.offcut.is_empty() {
        model.earlier = tape
        model.is_same_loop = true
      }

      _ = tape.throw_away()
    }
    :fresh_tape => {
      machine.obey(:fresh_tape)
      model.earlier = replace(edit tape, Tape())
      model.is_same_loop = false
    }
    :undo => {
      machine.obey(:undo)
      if model.earlier.take() is some(earlier) { tape = earlier }
    }
  }
}

test "no edit clicks, wherever it falls and however soon it comes" (edits: [(Edit, u8); 8]) {
  set_time_limit(5m)
  var machine = drone(), model = Model { tape: Tape() }, sound = hear(edit machine, 10ms)
  for (step, pause) in edits {
    make_edit(step, edit machine, edit model)
    sound += hear(edit machine, Duration.from_ms(pause / 8))
  }

  expect biggest_step(sound + hear(edit machine, 400ms)) <= 0.01
}

test "every edit is made within 10 ms, and in order, however soon it comes" (
  edits: [(Edit, u8); 8],
) {
  set_time_limit(5m)
  compare_with_model(edits)
}

test "a flip in place keeps its turn between a discard and its Undo" {
  discard = each(Edit.throw_away, :fresh_tape)
  steps: List<Edit> = [:cut(20, 9), discard, :flip_in_place(each(5, 25), 30), :undo, :splice_back]
  compare_with_model(steps.map(step => (step, u8(1))))
}

fn compare_with_model(edits: [(Edit, u8)]) {
  // The tape is stopped, so that it makes no difference just when an edit is made.
  var machine = Machine(Controls { is_running: false, is_recording: false })
  machine.run_unheard(80_000)
  var model = Model { tape: machine.tape }
  for (step, pause) in edits {
    machine.run_unheard(pause)
    make_edit(step, edit machine, edit model)
  }

  _ = hear(edit machine, 10ms)
  expect lies_alike(machine.tape, model.tape)
}

test "an edit that's behind every head, or that's refused, makes no difference to the sound" {
  var machine = drone(), untouched = copy machine
  for command in [
    Command.splice_at(5),
    :cut(between_blades),
    :cut(under_head),
    :flip,
    :splice_back,
  ] {
    machine.obey(command)
    expect hear(edit machine, 20ms) == hear(edit untouched, 20ms)
  }
}

fn give(edit machine: Machine, commands: [Command]) {
  for command in commands { machine.obey(command) }
  machine.finish_edits()
}

test "undoing Fresh tape and Throw away gives back the whole drone" {
  var machine = drone()
  whole = machine.tape.samples
  give(edit machine, [:cut(between_blades), :flip])
  (before, drawn) = (machine.tape, Snapshot.of(machine))
  give(edit machine, [:fresh_tape, :adjust(one_head()), :press(low_note)])
  _ = hear(edit machine, 2s)
  give(edit machine, [:adjust(Controls { ..one_head(), is_recording: false }), :undo, :undo])
  _ = hear(edit machine, 100ms)
  expect machine.tape.samples == before.samples and machine.tape.offcut == before.offcut
  expect machine.tape.is_flipped and Snapshot.of(machine).marks == drawn.marks

  // With nothing on the block, the keys for the offcut mustn't turn it or lose its join.
  give(edit machine, [:throw_away, :throw_away, :flip, :splice_at(500), :splice_back, :undo])
  expect machine.tape.is_flipped and machine.tape.samples == before.samples
  give(edit machine, [:flip, :splice_back])
  var restored = copy machine.tape.samples
  restored.rotate_right(restored[0].serial)
  expect restored == whole and not machine.tape.has_splice(0, 153_599)
}

test "a tape that's changed in the middle of a note comes back with no click in it" {
  var machine = Machine(one_head())
  machine.obey(:press(low_note))
  _ = hear(edit machine, 502ms)

  // After a cut, the heads have all but lifted when Fresh tape is asked for.
  if each(true, false) { machine.obey(:cut(under_head)) }
  machine.run_unheard(each(1, 79))
  give(edit machine, [:fresh_tape, :undo, :splice_back])
  expect 500.0 > biggest_step(levels_on(machine)) > 100.0
}

test "a cut that's refused doesn't end the chance to undo" {
  var machine = Machine(Controls {})
  give(edit machine, [
    :cut(between_blades),
    :throw_away,
    :cut(Stretch { near: 1, far: 60_000 }),
    :undo,
  ])
  expect machine.tape.offcut.size == 38_400
}
