import ../rules/tape { Stretch }

test "commands that arrive together are all obeyed, in order" {
  var played = Machine(Controls {})
  commands: List<Command> = [:cut(Stretch { near: 2, far: 5 }), :flip, :splice_back]
  reply = run_errand(edit played, Errand { commands })
  expect reply.seen.length == 153_600
  expect [1, 2, 3, 4, 5].map(place => 153_600 - played.tape.beneath(place).serial)
    == [1, 4, 3, 2, 5]
}
