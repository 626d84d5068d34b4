import ../machine/controls { Controls }
import ../machine/machine { Machine }
import ../machine/playing { low_note }

test "an output is silent and catches nothing until it takes over, and misses no errand" {
  missed = [
    Errand { requests: [:play(:press(low_note)), :press_take], elapsed: 500 },
    Errand { elapsed: 2000 },
  ]
  var on_page = Studio(Machine(Controls {})), copied = Output(on_page)
  for next in missed { _ = next.run(edit on_page) }

  var block = List.filled(256, F32(1.0)), expected = copy block
  copied.catch_up(missed[..1])
  copied.fill(edit block)
  expect block.all(sample => sample == 0.0) and copied.studio.catcher.running?.audio.length() == 0

  copied.take_over(missed[1..])
  copied.fill(edit block)
  on_page.fill(edit expected)
  expect block == expected and block.any(sample => sample > 0.01)
  expect copied.studio.machine.tape.samples == on_page.machine.tape.samples
}
