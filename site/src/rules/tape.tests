test "a recorded sample travels away from the record head, and is back after one lap" {
  var tape = Tape()
  tape.record(900, Ink { note: 60 })
  for _ in 0..5 { tape.step(:forward) }
  expect [4, 5, 6].map(distance => tape.beneath(distance).level) == [0, 900, 0]
  for _ in 5..full_length { tape.step(:forward) }
  expect tape.beneath(0) == Sample { level: 900, note: 60, serial: 0 }
}

test "running backward takes a sample round the other way" {
  var tape = Tape()
  tape.record(900, Ink {})
  tape.step(:backward)
  expect tape.beneath(full_length - 1).level == 900
}

// Sample 10 is under the record head, so sample 9 is at a distance of 1, and so on.
fn wound_tape() -> Tape {
  var tape = Tape()
  for _ in 0..10 { tape.step(:forward) }
  tape
}

fn nearest_serials(tape: Tape) -> List<Int> {
  List.filled_by(8, distance => tape.beneath(distance).serial)
}

test "a cut takes just what's between the blades, and closes the loop" {
  var tape = wound_tape()
  tape.cut(Stretch { near: 2, far: 5 })
  expect tape.offcut.map(sample => sample.serial) == [6, 7, 8]
  expect nearest_serials(tape) == [10, 9, 5, 4, 3, 2, 1, 0]
  expect tape.length() == full_length - 3
}

test "a flipped offcut goes back in its own join, though the tape has moved on" {
  var tape = wound_tape()
  tape.cut(Stretch { near: 2, far: 5 })
  tape.flip()
  tape.step(:forward)
  tape.splice_back()
  expect nearest_serials(tape) == [11, 10, 9, 6, 7, 8, 5, 4]
  expect tape.grain(3, 5) is some(:backward) and tape.grain(6, 20) is some(:forward)
  expect tape.grain(2, 3) is none
}

test "an offcut can be spliced in somewhere else" {
  var tape = wound_tape()
  tape.cut(Stretch { near: 1, far: 3 })
  tape.splice_at(4)
  expect nearest_serials(tape) == [10, 7, 6, 5, 9, 8, 4, 3]
}

test "a second cut doesn't replace the offcut" {
  var tape = wound_tape()
  tape.cut(Stretch { near: 2, far: 5 })
  tape.cut(Stretch { near: 1, far: 9 })
  expect tape.offcut.map(sample => sample.serial) == [6, 7, 8]
}

test "the loop can be cut down to its least length, and no further" {
  var tape = Tape()
  tape.cut(Stretch { near: 1, far: 1 + full_length - least_length })
  _ = tape.throw_away()
  tape.cut(Stretch { near: 1, far: 2 })
  expect tape.length() == least_length and tape.offcut.is_empty()
}

test "flipping in place turns just what's between the blades, even on the shortest loop" {
  var tape = wound_tape()
  tape.cut(Stretch { near: 100, far: 100 + full_length - least_length })
  _ = tape.throw_away()
  tape.flip_in_place(Stretch { near: 2, far: 5 }, keeps_join: each(true, false))
  expect nearest_serials(tape) == [10, 9, 6, 7, 8, 5, 4, 3] and tape.length() == least_length
  expect tape.grain(2, 4) is some(:backward) and tape.grain(5, 99) is some(:forward)
  expect tape.grain(1, 2) is none and tape.grain(4, 5) is none
}

test "flipping in place is refused beyond the loop's end, and while the block is in use" {
  var tape = wound_tape()
  tape.flip_in_place(Stretch { near: 2, far: full_length + 1 })
  tape.cut(Stretch { near: 100, far: 200 })
  tape.flip_in_place(Stretch { near: 2, far: 5 })
  expect nearest_serials(tape) == [10, 9, 8, 7, 6, 5, 4, 3] and tape.offcut.size == 100
}

fn splice_places(tape: Tape) -> List<Int> {
  List.filled_by(20, place => place).filter(place => tape.has_splice(place - 1, place))
}

test "an offcut that's taken back finds its own join, wherever a flip in place has left that" {
  // The offcut is 7 and 6, and leaves 10, 9, 8, 5, 4, 3, 2 and 1 on the deck.
  (near, far, serials, splices) = each(
    (4, 7, [10, 9, 8, 7, 6, 5, 2, 3], [6, 9].list()),
    (2, 7, [10, 9, 2, 3, 4, 5, 7, 6], [2, 6, 8, 9].list()),
    (3, 5, [10, 9, 8, 7, 6, 4, 5, 3], [5, 7].list()),
    (1, 3, [10, 8, 9, 7, 6, 5, 4, 3], [1, 3].list()),
  )
  var tape = wound_tape()
  tape.cut(Stretch { near: 3, far: 5 })
  scrap = tape.throw_away()
  tape.flip_in_place(Stretch { near, far }, keeps_join: true)
  tape.take_back(scrap)
  tape.splice_back()
  expect nearest_serials(tape) == serials and splice_places(tape) == splices
}

test "an offcut's splices are thrown away with it, and come back with it" {
  var tape = wound_tape()
  tape.flip_in_place(Stretch { near: 4, far: 6 })
  tape.cut(Stretch { near: 2, far: 8 })
  before = copy tape.splices
  expect tape.offcut_grain(0, 5) is none
  scrap = tape.throw_away()

  var cut_again = copy tape
  cut_again.cut(Stretch { near: 10, far: 16 })
  expect cut_again.offcut_grain(0, 5) is some(:forward)
  cut_again.splice_back()
  expect splice_places(cut_again) == [2]

  tape.take_back(scrap)
  expect tape.splices == before
}

// These are small, so that the edits meet each other and the record head.
type Few = Int where 1 <= it <= 40

// A cut, some recording while the offcut is away, and a splice at `place` or back in its join.
data Round { near: Few, size: Few, is_flipped: Bool, run: (Direction, Few), place: Few? }

// Adds a sound that rises and falls by 1 with each sample, and so has no click in it.
fn record_swell(edit tape: Tape, direction: Direction, height: Int) {
  for i in 0..2 * height {
    tape.step(direction)
    tape.record(tape.beneath(0).level + min(i, 2 * height - i), Ink {})
  }
}

fn Round.play(self, edit tape: Tape) {
  tape.cut(Stretch { near: @near, far: @near + @size })
  if @is_flipped { tape.flip() }
  record_swell(edit tape, @run.0, @run.1)
  if @place is some(place) { tape.splice_at(place) } else { tape.splice_back() }
}

test "wherever editing has left a jump in the sound, a splice is found" (rounds: [Round; 3]) {
  var tape = Tape()
  for i, round in rounds {
    round.play(edit tape)

    var splices = 0
    for at in -500..500 {
      if tape.has_splice(at, at + 1) { splices += 1 }
      if (tape.beneath(at).level - tape.beneath(at + 1).level).abs() > i + 1 {
        // A head looks for it from further off.
        expect tape.has_splice(at, at + 1) and tape.has_splice(at - 96, at + 96)
      }
    }

    expect splices <= 3 * (i + 1)
  }
}

test "flipping in place leaves just what a cut, a flip and a splice would" (
  flips: [(Few, Few); 3],
) {
  var tape = Tape()
  record_swell(edit tape, :forward, 50)
  var by_steps = copy tape
  for (near, size) in flips {
    stretch = Stretch { near, far: near + size }
    tape.flip_in_place(stretch)
    by_steps.cut(stretch)
    by_steps.flip()
    by_steps.splice_back()
  }

  expect tape.samples == by_steps.samples and tape.at == by_steps.at
  expect tape.splices == by_steps.splices and tape.sparing == by_steps.sparing
}

test "flips in place lose no splice, though an offcut comes back after them" (
  cut: (Few, Few),
  flips: [(Few, Few); 2],
  runs: [(Direction, Few); 2],
) {
  var tape = Tape()
  tape.cut(Stretch { near: cut.0, far: cut.0 + cut.1 })
  scrap = tape.throw_away()

  // The second flip rejoins ends that were neighbors, one of which may have been recorded over.
  for i, (near, size) in flips {
    (direction, height) = runs[i]
    tape.flip_in_place(Stretch { near, far: near + size }, keeps_join: true)
    record_swell(edit tape, direction, height)
    for _ in 0..2 * height {
      tape.step(if direction is :forward { :backward } else { :forward })
    }

    tape.flip_in_place(Stretch { near, far: near + size }, keeps_join: true)
  }

  tape.take_back(scrap)
  tape.splice_back()
  for at in -200..200 {
    if (tape.beneath(at).level - tape.beneath(at + 1).level).abs() > flips.size {
      expect tape.has_splice(at, at + 1) and tape.has_splice(at - 96, at + 96)
    }
  }
}

// All that a player could find out about one place on the deck.
data Finding { sample: Sample, grain: Direction?, is_spared: Bool }

fn findings(take tape: Tape) -> List<Finding> {
  for _ in 0..300 { tape.step(:backward) }
  List.filled_by(600, _ => {
    tape.step(:forward)
    Finding { sample: tape.beneath(0), grain: tape.grain(0, 1), is_spared: tape.count_pass() }
  })
}

type Way = in_place | spliced_back | spliced_at_blade

data Flip { near: Few, size: Few, way: Way }

fn Flip.make(self, edit tape: Tape) {
  stretch = Stretch { near: @near, far: @near + @size }
  if @way is :in_place { return tape.flip_in_place(stretch) }
  tape.cut(stretch)
  tape.flip()
  if @way is :spliced_back { tape.splice_back() } else { tape.splice_at(@near) }
}

// It has splices and spared tape all round the record head.
fn worn_tape(rounds: [Round]) -> Tape {
  var tape = Tape()
  record_swell(edit tape, :forward, 50)
  for round in rounds { round.play(edit tape) }
  tape
}

test "a flip spares its stretch, and flipping that back leaves all as it was, on any still tape" (
  rounds: [Round; 2],
  flips: [(Flip, Way); 3],
) {
  var tape = worn_tape(rounds), earlier = List<List<Finding>>()
  for (flip, _) in flips {
    earlier.push(findings(tape))
    flip.make(edit tape)
    if flips.count(((other, _)) => other.size == flip.size) == 1
        and rounds.all(round => round.size != flip.size) {
      expect findings(tape)[300 - flip.near - flip.size..300 - flip.near].all(it => it.is_spared)
    }
  }

  for i, (flip, way) in reverse flips {
    Flip { ..flip, way }.make(edit tape)
    expect findings(tape) == earlier[i]
  }
}

test "a flip that comes between two flips of another stretch leaves what it would alone" (
  rounds: [Round; 2],
  twice: Flip,
  once: Flip,
) {
  var tape = worn_tape(rounds), alone = copy tape
  beyond = Flip { ..once, near: min(twice.near + twice.size + once.near - 1, 40) }
  if beyond.near < twice.near + twice.size { return }
  for flip in [twice, beyond, twice] { flip.make(edit tape) }
  beyond.make(edit alone)
  expect findings(tape) == findings(alone)
}
