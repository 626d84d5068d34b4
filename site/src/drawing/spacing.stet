// Makes room along the tape for three things that would otherwise be drawn over each other.

// How far they have to be from each other, and from the record head, in samples.
pub data Spacing { gap: Size, margin: Size }

// Each stays at its own distance if it can. Those that are too close give way equally.
pub fn Spacing.spread(self, distances: [Int], length: Size) -> List<Int> {
  require distances.size == 3 and 2 * (@gap + @margin) <= length
  claim result.size == 3 and every place in result { @margin <= place <= length - @margin }
  claim every i in 0..3 {
    every j in 0..i { (result[i] - result[j]).abs() >= @gap }
  }

  ordered = distances.sorted()
  List.filled_by(3, i => @place(ordered, rank(distances, i), length))
}

// How many come before it along the tape. Of two on one spot, the lower number comes first.
fn rank(distances: [Int], index: Int) -> Int {
  own = distances[index]
  distances[..index].count(other => other <= own) + distances[index..].count(other => other < own)
}

fn Spacing.place(self, ordered: [Int], position: Int, length: Int) -> Int {
  var pushed_on = ordered[position], pushed_back = ordered[position]
  for other in 0..3 {
    reach = ordered[other] + (position - other) * @gap
    if other < position {
      pushed_on = max(pushed_on, reach)
    } else {
      pushed_back = min(pushed_back, reach)
    }
  }

  (pushed_on + pushed_back).floor_div(2)
    .clamp(@margin + position * @gap, length - @margin - (2 - position) * @gap)
}
