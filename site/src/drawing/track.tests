import ../rules/tape { least_length }

fn rounded(point: Point) -> (F64, F64) { (point.x.round(), point.y.round()) }

test "the tape leaves the top of the reel, and is halfway round at the bottom of the idler" {
  full = Track(full_length)
  expect rounded(full.spot(0).point) == (225.0, 85.0)
  expect rounded(full.spot(32_000).point) == (721.0, 85.0)
  expect rounded(full.spot(full_length / 2).point) == (975.0, 365.0)
  expect rounded(full.spot(full_length / 2).outward(10.0)) == (975.0, 375.0)
}

test "a point beside the tape leads back to its distance" {
  length = each(least_length, 120_000, full_length)
  for distance in 100..length by 500 {
    for by in [-60.0, 0.0, 70.0] {
      expect Track(length).distance_near(Track(length).spot(distance).outward(by)) == distance
    }
  }
}
