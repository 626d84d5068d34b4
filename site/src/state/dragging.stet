// What each pointer is holding on the deck. Several fingers can hold different things at once.
import ../drawing/blades { Blade }
import ../drawing/track { Point }
import ../machine/controls { HeadName }
import ./engine
import ./heads
import ./layout
import ./reel
import ./splicing

pub type Part = reel | head(HeadName) | blade(Blade)

// `last` is where the pointer was, once the deck has heard from it. A head or a blade stays `lead`
// samples ahead of the pointer, as it was when it was taken hold of.
type Grip { part: Part, last: Point? = none, lead: Int = 0 }

var grips = Map<Int, Grip>()

pub fn is_held(part: Part) -> Bool { @grips.any((_, grip) => grip.part == part) }

pub fn grab(event: PointerEvent, part: Part) {
  if event.button != 0 or is_held(part) { return }
  @grips[event.id] = Grip { part }
  if part is :reel { reel.set_gripped(true) }
}

pub fn move(pointer: Int, point: Point) {
  grip = @grips.get(pointer) else return
  under = layout.path.distance_near(point)
  last = grip.last else {
    @grips[pointer] = Grip { ..grip, last: point, lead: drawn_at(grip.part) - under }
    return
  }

  @grips[pointer] = Grip { ..grip, last: point }
  distance = (under + grip.lead).floor_mod(engine.seen.length)
  match grip.part {
    :reel => reel.turn(last, point)
    :head(name) => heads.move(name, distance)
    :blade(blade) => splicing.move_blade(blade, distance)
  }
}

// How far a part is from the record head, which is on the reel.
pub fn drawn_at(part: Part) -> Int {
  match part {
    :reel => 0
    :head(name) => engine.seen.heads[Int(name)].distance
    :blade(blade) => splicing.distance(blade)
  }
}

pub fn let_go(pointer: Int) {
  grip = @grips.swap_remove(pointer) else return
  if grip.part is :reel { reel.set_gripped(false) }
}

pub fn let_go_of_all() {
  for pointer in @grips.keys() { let_go(pointer) }
}
