test "a loud wave is turned down as a whole, and not clipped" {
  var limiter = Limiter()
  expect limiter.rein(-65_536) == -16_384
  expect limiter.rein(32_760) == 8192
  expect limiter.is_working()
}

test "the limiter lets go once the signal is quiet again" {
  var limiter = Limiter()
  _ = limiter.rein(65_536)
  for _ in 0..8000 { _ = limiter.rein(100) }
  expect not limiter.is_working() and limiter.rein(100) == 100
}

test "any float at all comes out safe" {
  var limiter = Limiter()
  expect limiter.rein(to_signal(F64.infinity())) == safe_level
  expect limiter.rein(to_signal(-1e300)) == -safe_level
  expect limiter.rein(to_signal(F64.nan())).abs() <= safe_level
}
