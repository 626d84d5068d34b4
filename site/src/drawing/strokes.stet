// Turns the tape's marks into lines across it. Lines of one color share a path, so that the browser
// has a few dozen shapes to draw and not hundreds.
import ../machine/snapshot { Mark }
import ../rules/level { safe_level }
import ./track { Spot }

pub const tape_width = 54.0

// Anything fainter than this can't be heard, and isn't drawn.
const faintest_peak = 40

pub data Color { hue: Int, lightness: Int }

pub data Stroke { key color: Color, path: Text }

// Notes go round the color wheel by fifths, so that neighbors on the keyboard look different.
pub fn hue_of(pitch: Int) -> Int { (pitch * 7 * 30 + 315) % 360 }

// A mark is a little darker for each time that it has been copied.
fn color_of(mark: Mark) -> Color {
  Color { hue: hue_of(mark.ink.note), lightness: 74 - 9 * min(mark.ink.age, 5) }
}

// How much of the tape's width a peak covers, from 0 to 1. The root keeps quiet echoes visible.
pub fn strength(peak: Int) -> F64 {
  if peak < faintest_peak { 0.0 } else { (F64(peak) / F64(safe_level)).sqrt() }
}

// The marks on some tape, a path that shades what has been flipped, and one for its splices.
pub data Drawing { strokes: List<Stroke>, flipped: Text, splices: Text }

pub fn draw(marks: [Mark], spot_of: fn(Int) -> Spot) -> Drawing {
  var paths = Map<Color, Text>(), flipped = "", splices = ""
  for index, mark in marks {
    spot = spot_of(index)
    size = strength(mark.peak) * (tape_width - 2.0)
    if size > 0.0 {
      paths.get_or_insert(color_of(mark), "").add(line_across(spot, size))
    }

    match mark.grain {
      some(:forward) => {}
      some(:backward) => flipped.add(line_across(spot, tape_width))
      none => splices.add(line_across(spot, tape_width))
    }
  }

  Drawing { strokes: paths.map((color, path) => Stroke { color, path }), flipped, splices }
}

fn line_across(spot: Spot, size: F64) -> Text {
  (from, to) = (spot.outward(size / 2.0), spot.outward(-size / 2.0))
  "M{from.x.to_fixed(1)} {from.y.to_fixed(1)}L{to.x.to_fixed(1)} {to.y.to_fixed(1)}"
}
