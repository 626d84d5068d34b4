import ../rules/tape { Stretch }

test "commands that arrive together are all obeyed, in order" {
  var played = Machine(Controls {})
  commands: List<Command> = [:cut(Stretch { near: 2, far: 5 }), :flip, :splice_back]
  reply = run_errand(edit played, Errand { commands })
  expect reply.seen.length == 153_600
  newest = played.tape.beneath(0).serial
  expect [1, 2, 3, 4, 5].map(place => newest - played.tape.beneath(place).serial) == [1, 4, 3, 2, 5]
}

test "a save has the edits that came before it, though they're still waiting for the heads" {
  var played = Machine(Controls {})
  next = Errand { commands: [:cut(Stretch { near: 2, far: 5 })], wants_loop: true }
  reply = run_errand(edit played, next, is_heard: true)
  expect reply.seen.length == 153_600 and reply.levels?.size == 153_597
}
