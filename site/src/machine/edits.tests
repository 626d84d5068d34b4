// Listens to the tape while it's being edited.
import ../rules/tape { Stretch }
import ./listening { biggest_step }
import ./playing { drone, listen }

// From 0.10 to 0.41 seconds, which has head 1 in it.
const under_head = Stretch { near: 3200, far: 13_120 }

test "cutting and splicing under a head doesn't click" {
  var machine = drone(), sound = listen(edit machine, 100ms)
  for _ in 0..10 {
    machine.obey(:cut(under_head))
    sound += listen(edit machine, 313ms)
    expect machine.tape.length() == 143_680
    machine.obey(:splice_back)
    sound += listen(edit machine, 271ms)
    expect machine.tape.length() == 153_600
  }

  expect biggest_step(sound) <= 0.01
}
