// Where the tape lies on the deck. It runs clockwise round the reel on the left and an idler wheel
// on the right, which slides in to take up the slack when the loop is cut.
import math { pi }
import ../rules/tape { full_length }

pub data Point { x: F64, y: F64 }

// The size of the deck's picture, in the units that everything here uses.
pub const width = 1200.0
pub const height = 450.0

pub const reel_center = Point { x: 225.0, y: 225.0 }

// From a wheel's center to the middle of the tape.
pub const radius = 140.0

const bend = pi * radius
const longest_straight = 750.0
pub const units_per_sample = 2.0 * (longest_straight + bend) / F64(full_length)

// `straight` is the distance between the wheels' centers, and `scale` is one sample's length.
pub type Track { straight: F64, scale: F64 = units_per_sample }

pub fn Track.new(length: Int) -> Track {
  Track { straight: F64(length) * units_per_sample / 2.0 - bend }
}

// The same tape, drawn round wheels that are set for another length.
pub fn Track.stretched_to(self, length: Int) -> Track {
  straight = Track(length).straight
  Track { straight, scale: @scale * (straight + bend) / (@straight + bend) }
}

pub fn Track.idler_center(self) -> Point { Point { ..reel_center, x: reel_center.x + @straight } }

// An SVG path along the middle of the tape, which starts at the record head.
pub fn Track.outline(self) -> Text {
  arc = "a{radius} {radius} 0 0 1 0"
  "M{reel_center.x} {reel_center.y - radius} h{@straight} {arc} {2.0 * radius}"
    + " h{-@straight} {arc} {-2.0 * radius}Z"
}

// A place on the middle of the tape. `turn` is the way that it faces, clockwise from straight up.
pub data Spot { point: Point, turn: F64 }

// The point that's further out from the loop by `by`.
pub fn Spot.outward(self, by: F64) -> Point {
  Point { x: @point.x + by * @turn.sin(), y: @point.y - by * @turn.cos() }
}

// `distance` is in samples from the record head, which is at the top of the reel.
pub fn Track.spot(self, distance: Int) -> Spot {
  half = @straight + bend
  along = (F64(distance) * @scale).floor_mod(2.0 * half)
  is_returning = along >= half
  part = if is_returning { along - half } else { along }
  across = min(part, @straight)
  turn = (part - across) / radius + if is_returning { pi } else { 0.0 }
  x = reel_center.x + if is_returning { @straight - across } else { across }
  Spot { point: Spot { point: Point { ..reel_center, x }, turn }.outward(radius), turn }
}

// The distance of the spot that's nearest to a point.
pub fn Track.distance_near(self, point: Point) -> Int {
  x = point.x.clamp(reel_center.x, @idler_center().x)
  across = x - reel_center.x
  turn = turn_toward(point, Point { ..reel_center, x })
  straights = if turn >= pi { 2.0 * @straight - across } else { across }
  ((straights + turn * radius) / @scale).round().to_int_clamped()
}

// A pointer is a lap ahead once it has passed the record head going forward, and a lap behind if it
// was going backward. It comes back by passing that again, or by crossing the middle of the loop.
pub fn Track.laps_after(self, laps: Int, from: Point, to: Point) -> Int {
  (x, y) = (reel_center.x - from.x, reel_center.y - from.y)
  (across, down) = (to.x - from.x, to.y - from.y)
  passes_head = (x > 0.0) != (x > across) and down * x / across < y
  crosses_middle = (y > 0.0) != (y > down) and x < across * y / down < x + @straight
  if crosses_middle {
    return if passes_head and across < 0.0 { -1 } else { 0 }
  }

  if passes_head {
    (laps + if across > 0.0 { 1 } else { -1 }).clamp(-1, 1)
  } else {
    laps
  }
}

// The angle of a point round a center, clockwise from straight up, from 0 to a full turn.
pub fn turn_toward(point: Point, center: Point) -> F64 {
  (point.x - center.x).atan2(center.y - point.y).floor_mod(2.0 * pi)
}
