// Compares both speakers, sample for sample, with a plain list that's cut and spliced alongside.
import ../rules/level { for_speaker }
import ../rules/tape { Stretch }
import ./controls { Controls, HeadSetting }
import ./machine { Command, Machine }
import ./synth { Note }

// `number` counts along the loop as it was before any cut, which shows where the joins are.
data Bit { level: Int, number: Int }

// `deck[d]` has traveled d samples from the record head. The offcut lies the same way round.
type Model { deck: List<Bit>, offcut: List<Bit> = [] }

// These are in steps of 2400 samples, so that edits often meet each other.
type Place = Int where 1 <= it <= 63

type Edit =
  | cut(near: Place, size: Place)
  | flip
  | flip_in_place(near: Place, size: Place)
  | splice_at(Place)
  | throw_away

// The tape runs on while an edit waits for the heads to lift.
fn give(command: Command, edit machine: Machine, edit model: Model) {
  start = machine.travel
  machine.obey(command)
  machine.finish_edits()
  moved = (machine.travel - start).round().to_int_clamped()
  model.deck.rotate_left((-moved).floor_mod(model.deck.size))
}

fn make_edit(step: Edit, edit machine: Machine, edit model: Model) {
  match step {
    :cut(place, size) => {
      (near, far) = (2400 * place, 2400 * place + 1100 * size)
      give(:cut(Stretch { near, far }), edit machine, edit model)
      if model.offcut.is_empty()
          and far <= model.deck.size
          and model.deck.size - (far - near) >= 86_400 {
        model.offcut = model.deck[near..far].list()
        model.deck.remove_range(near, far)
      }
    }
    :flip => {
      give(:flip, edit machine, edit model)
      model.offcut.reverse()
    }
    :flip_in_place(place, size) => {
      (near, far) = (2400 * place, 2400 * place + 1100 * size)
      give(:flip_in_place(Stretch { near, far }), edit machine, edit model)
      if model.offcut.is_empty() and far <= model.deck.size { model.deck[near..far].reverse() }
    }
    :splice_at(place) => {
      give(:splice_at(2400 * place), edit machine, edit model)
      rest = model.deck.split_off(min(2400 * place, model.deck.size))
      model.deck += model.offcut.take() + rest
    }
    :throw_away => {
      give(:throw_away, edit machine, edit model)
      model.offcut.clear()
    }
  }
}

// There's a siren on all of its loop. Record is off, and the tape runs at just its normal speed.
// A speed of -100% stands for a hand that winds it back with perfect steadiness.
fn playing_machine(heads: List<HeadSetting>, is_backward: Bool) -> Machine {
  recording = Controls { wobble: 0, feedback: 0, volume: 100, speed: 200, heads }
  var machine = Machine(recording)
  machine.obey(:press(Note { voice: :siren, pitch: 48 }))
  machine.run_unheard(80_000)
  machine.obey(:release(Note { voice: :siren, pitch: 48 }))
  machine.obey(:adjust(Controls {
    ..recording,
    is_recording: false,
    speed: if is_backward { -100 } else { 100 },
  }))

  machine.run_unheard(90_000)
  machine
}

const frames = 1000

// A head that has lifted for a splice has landed again after this many frames.
const landing = 500

// How loud each head is on the left and on the right.
const pans = [[0.68, 0.36], [0.24, 0.6], [0.42, 0.34]]

fn Model.has_join_near(self, distance: Int) -> Bool {
  nearby = @deck[distance - frames - 100..distance + frames + 100]
  List
    .filled_by(nearby.size - 1, i => nearby[i + 1].number - nearby[i].number)
    .any(rise => rise.abs() != 1)
}

// Plays on for a moment, and returns whether the heads were clear of joins, and so were compared.
fn compare(edit machine: Machine, edit model: Model, direction: Int) -> Bool {
  heads = copy machine.controls.heads
  past = machine.travel.floor_mod(1.0)
  heard = List.filled_by(frames, _ => {
    (left, right) = machine.next()
    [for_speaker(left), for_speaker(right)]
  })

  is_clear = not heads.any(head => head.is_on and model.has_join_near(head.distance))
  if is_clear {
    for frame in landing..frames {
      for side in 0..2 {
        var expected = 0.0
        for i, head in heads {
          if not head.is_on { continue }
          at = head.distance - direction * frame
          level = (1.0 - past) * F64(model.deck[at].level) + past * F64(model.deck[at - 1].level)
          expected += level * pans[i][side]
        }

        // Each head rounds to a whole level, and so does the mixer.
        expect (F64(heard[frame][side]) * 32_768.0).is_near(expected, 3.0)
      }
    }
  }

  model.deck.rotate_left((-direction * frames).floor_mod(model.deck.size))
  is_clear
}

// Returns how many of the edits were followed by a comparison.
fn play_through(edits: [Edit], heads: List<HeadSetting>, is_backward: Bool) -> Int {
  var machine = playing_machine(heads, is_backward), compared = 0
  var model = Model {
    deck: List.filled_by(153_600, number => Bit {
      level: machine.tape.beneath(number).level,
      number,
    }),
  }

  expect model.deck.count(bit => bit.level.abs() > 100) > 140_000

  for step in edits {
    make_edit(step, edit machine, edit model)
    if compare(edit machine, edit model, if is_backward { -1 } else { 1 }) { compared += 1 }
  }

  compared
}

test "the heads play what's beneath them after each kind of edit, forward and backward" {
  // None of these leaves a join under a head.
  edits: List<Edit> = [
    :cut(1, 20), :flip, :splice_at(6), :cut(12, 3), :throw_away, :flip_in_place(2, 22),
  ]
  expect play_through(edits, Controls {}.heads, each(false, true)) == edits.size
}

test "the heads play what's beneath them, wherever they are and however the loop is edited" (
  edits: [Edit; 8],
  places: [(Place, Bool); 3],
  is_backward: Bool,
) {
  set_time_limit(5m)

  // These fit on the shortest loop, so no cut sets a head sliding.
  heads = places.map(((place, is_muted)) => HeadSetting {
    distance: 2500 + 1280 * place,
    is_on: not is_muted,
  })

  _ = play_through(edits, heads, is_backward)
}
