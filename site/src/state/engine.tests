import ../machine/listening { biggest_step }
import ../machine/playing { drone, low_note, one_head }
import ../rules/tape { Stretch }

test "commands that arrive together are all obeyed, in order" {
  var played = Machine(Controls {})
  commands: List<Command> = [:cut(Stretch { near: 2, far: 5 }), :flip, :splice_back]
  reply = run_errand(edit played, Errand { commands })
  expect reply.seen.length == 153_600
  newest = played.tape.beneath(0).serial
  expect [1, 2, 3, 4, 5].map(place => newest - played.tape.beneath(place).serial) == [1, 4, 3, 2, 5]
}

test "a save has the edits that came before it, though they're still waiting for the heads" {
  var played = Machine(Controls {})
  next = Errand { commands: [:cut(Stretch { near: 2, far: 5 })], wants_loop: true }
  reply = run_errand(edit played, next, is_heard: true)
  expect reply.seen.length == 153_600 and reply.levels?.size == 153_597
}

fn save(edit machine: Machine, commands: List<Command> = []) -> List<Level> {
  run_errand(edit machine, Errand { commands, wants_loop: true }).levels else panic("it was wanted")
}

// The file is played as a loop, so its last sample comes before its first.
fn biggest_jump(file: [Level]) -> F64 {
  biggest_step((file.list() + [file[0]]).map(level => F64(level)))
}

test "a saved drone doesn't click where it was flipped, and is otherwise the tape's own" {
  var played = drone()
  played.run_unheard(104_650)  // This brings the note's loud start to the second blade.
  expect save(edit played) == played.tape.samples.map(sample => sample.level)

  file = save(edit played, [:cut(Stretch { near: 81_920, far: 120_320 }), :flip, :splice_back])
  own = played.tape.samples.map(sample => sample.level)
  expect file.size == 153_600 and biggest_jump(own) > 1000.0
  expect biggest_jump(file) <= 1000.0
  expect file[160..115_040] == own[160..115_040] and file[115_360..153_440] == own[115_360..153_440]
}
