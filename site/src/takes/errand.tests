import ../machine/controls { Controls }
import ../machine/listening { biggest_jump }
import ../machine/machine { Command }
import ../machine/playing { between_blades, drone, levels_on, low_note, one_head }
import ../rules/tape { Stretch }

fn errand_of(commands: [Command], wants_loop: Bool = false) -> Errand {
  Errand { requests: commands.map(command => Request.play(command)), wants_loop }
}

test "commands that arrive together are all obeyed, in order" {
  var studio = Studio(Machine(Controls {}))
  commands: List<Command> = [:cut(Stretch { near: 2, far: 5 }), :flip, :splice_back]
  reply = errand_of(commands).run(edit studio)
  expect reply.seen.length == 153_600
  played = studio.machine
  newest = played.tape.beneath(0).serial
  expect [1, 2, 3, 4, 5].map(place => newest - played.tape.beneath(place).serial) == [1, 4, 3, 2, 5]
}

test "a save has the edits that came before it, though they're still waiting for the heads" {
  var played = Studio(Machine(Controls {}))
  next = errand_of([:cut(Stretch { near: 2, far: 5 })], wants_loop: true)
  reply = next.run(edit played, is_heard: true)
  expect reply.seen.length == 153_600 and reply.lap?.levels.size == 153_597
}

fn save(edit machine: Machine, commands: List<Command> = []) -> List<F64> {
  var studio = Studio(machine)
  reply = errand_of(commands, wants_loop: true).run(edit studio)
  machine = studio.machine
  lap = reply.lap else panic("it was wanted")
  lap.dipped().map(level => F64(level))
}

test "a saved drone doesn't click where it was flipped, and is otherwise the tape's own" {
  var played = drone()
  played.run_unheard(104_650)  // This brings the note's loud start to the second blade.
  expect save(edit played) == levels_on(played)

  file = save(edit played, [:cut(between_blades), :flip, :splice_back])
  own = levels_on(played)
  expect file.size == 153_600 and biggest_jump(own) > 1000.0
  expect biggest_jump(file) <= 1000.0
  expect file[160..115_040] == own[160..115_040] and file[115_360..153_440] == own[115_360..153_440]
}

// These are small, so that the dips meet each other, the record head and the ends of the file.
type Few = Int where 1 <= it <= 700

data Round { near: Few, size: Few, is_flipped: Bool, place: Few?, run: Few }

test "a saved loop never clicks, and differs from the tape only near a join" (
  rounds: [Round; 3],
  is_recording: Bool,
) {
  set_time_limit(5m)
  var played = Machine(one_head())
  played.obey(:press(low_note))
  played.run_unheard(4000)
  played.obey(:adjust(Controls { ..one_head(), is_recording }))
  played.run_unheard(1400)
  for round in rounds {
    // Either way, this is within the note.
    near = round.near + if is_recording { 0 } else { 4000 }
    played.obey(:cut(Stretch { near, far: near + round.size }))
    if round.is_flipped { played.obey(:flip) }
    if round.place is some(place) { played.obey(:splice_at(place)) }
    played.finish_edits()
    played.run_unheard(round.run - 1)
  }

  tape = copy played.tape
  file = save(edit played)
  expect played.tape.samples == tape.samples and played.tape.offcut == tape.offcut
  expect file.size == tape.length() and biggest_jump(file) <= 1000.0
  for i, level in file {
    if level == F64(tape.samples[i].level) { continue }
    distance = (tape.at - i + 160).floor_mod(file.size) - 160
    expect tape.has_splice(distance - 160, distance + 160) or (is_recording and distance < 160)
  }
}
