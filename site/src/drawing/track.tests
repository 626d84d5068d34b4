import ../rules/tape { least_length }

fn rounded(point: Point) -> (F64, F64) { (point.x.round(), point.y.round()) }

test "the tape leaves the top of the reel, and is halfway round at the bottom of the idler" {
  full = Track(full_length)
  expect rounded(full.spot(0).point) == (225.0, 85.0)
  expect rounded(full.spot(32_000).point) == (721.0, 85.0)
  expect rounded(full.spot(full_length / 2).point) == (975.0, 365.0)
  expect rounded(full.spot(full_length / 2).outward(10.0)) == (975.0, 375.0)
}

test "a point beside the tape leads back to its distance" {
  length = each(least_length, 120_000, full_length)
  for distance in 100..length by 500 {
    for by in [-60.0, 0.0, 70.0] {
      expect Track(length).distance_near(Track(length).spot(distance).outward(by)) == distance
    }
  }
}

// The laps that a pointer has gained by going through these points.
fn laps_along(points: [(F64, F64)]) -> Int {
  path = points.map(((x, y)) => Point { x, y })
  var laps = 0
  for i in 1..path.size {
    laps = Track(full_length).laps_after(laps, path[i - 1], path[i])
  }

  laps
}

test "a pointer gains or loses a lap only at the record head, and can come back across the middle" {
  expect laps_along([(374.0, 35.0), (225.0, 35.0)]) == 0
  expect laps_along([(374.0, 35.0), (225.0, 35.0), (224.0, 35.0)]) == -1
  expect laps_along([(224.0, 35.0), (225.0, 35.0)]) == 1
  expect laps_along([(374.0, 35.0), (374.0, 415.0), (35.0, 225.0)]) == 0
  expect laps_along([(374.0, 35.0), (35.0, 225.0), (374.0, 415.0)]) == -1
  expect laps_along([(374.0, 35.0), (35.0, 225.0), (374.0, 415.0), (374.0, 35.0)]) == 0
  expect laps_along([(100.0, 100.0), (600.0, 400.0)]) == 0
}
