import ../rules/tape { Ink }
import ./track { Point }

test "a mark's size is its loudness, its hue is its note, and it darkens with age" {
  marks = [
    Mark { peak: 16_384, ink: Ink { note: 69 }, grain: :forward },
    Mark { peak: 4096, ink: Ink { note: 69, age: 2 }, grain: :backward },
    Mark { peak: 39, ink: Ink { note: 60 }, grain: none },
  ]
  drawing = draw(marks, i => Spot { point: Point { x: F64(i), y: 50.0 }, turn: 0.0 })
  expect drawing.strokes == [
    Stroke { color: Color { hue: 45, lightness: 74 }, path: "M0.0 24.0L0.0 76.0" },
    Stroke { color: Color { hue: 45, lightness: 56 }, path: "M1.0 37.0L1.0 63.0" },
  ]
  expect drawing.flipped == "M1.0 23.0L1.0 77.0" and drawing.splices == "M2.0 23.0L2.0 77.0"
}
