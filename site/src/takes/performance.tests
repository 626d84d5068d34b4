fn steady(seconds: Int) -> Take {
  var heard = Audio()
  for _ in 0..seconds * 32_000 { heard.push(Frame { left: 16_000, right: -8000 }) }
  Take(1, heard)
}

test "a take fades in for 160 samples, and out in a straight line for 2 seconds" {
  kept = steady(3)
  expect [0, 1, 80, 159, 160].map(i => kept.at(i).left) == [0, 100, 8000, 15_900, 16_000]
  expect [31_999, 32_000, 47_999, 63_999, 95_999].map(i => kept.at(i).right)
    == [-8000, -7999, -6000, -4000, 0]
}

test "the picture shows where a take is loud, and that it fades" {
  var heard = Audio()
  for i in 0..56 * 32_000 {
    heard.push(Frame { left: 0, right: if i == 336_000 { -900 } else { 0 } })
  }

  expect Take(1, heard).outline == List.filled_by(56, bar => if bar == 10 { 900 } else { 0 })

  outline = steady(4).outline
  expect [0, 28, 42, 55].map(bar => outline[bar]) == [16_000, 16_000, 8000, 571]
}
