import ../rules/tape { can_spare, full_length }

expect Blades().stretch(full_length) == Stretch { near: 81_920, far: 120_320 }

test "a blade pushes the other ahead of it, and tows it behind" {
  var blades = Blades()
  blades.move(:second, 32_000, full_length)
  expect blades.stretch(full_length) == Stretch { near: 28_800, far: 32_000 }
  blades.move(:second, 128_000, full_length)
  expect blades.stretch(full_length) == Stretch { near: 62_080, far: 128_000 }
}

test "wherever the blades are put, a fresh loop can be cut" (moves: List<(Blade, u16)>) {
  var blades = Blades()
  for (blade, place) in moves {
    blades.move(blade, Int(place) * 3 - 10_000, full_length)
    expect can_spare(full_length, blades.stretch(full_length))
  }
}

test "a loop of any length that isn't called too short can be cut from some placing" {
  for length in least_length..=full_length by mark_length {
    placings = List.filled_by(100, i => Blades { first: narrowest + i, second: 2 * narrowest + i })
    expect placings.any(blades => can_spare(length, blades.stretch(length))) != is_too_short(length)
  }
}
