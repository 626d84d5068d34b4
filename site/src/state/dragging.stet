// What each pointer is holding on the deck. Several fingers can hold different things at once.
import ../drawing/track { Point, Track }
import ../machine/controls { HeadName }
import ./engine
import ./heads

pub type Part = head(HeadName)

// `last` is where the pointer was, once the deck has heard from it.
type Grip { part: Part, last: Point? = none }

var grips = Map<Int, Grip>()

pub live path = Track(engine.seen.length)

pub fn is_held(part: Part) -> Bool { @grips.any((_, grip) => grip.part == part) }

pub fn grab(event: PointerEvent, part: Part) {
  if event.button != 0 or is_held(part) { return }
  @grips[event.id] = Grip { part }
}

pub fn move(pointer: Int, point: Point) {
  grip = @grips.get(pointer) else return
  @grips[pointer] = Grip { ..grip, last: point }
  if grip.last is none { return }
  match grip.part {
    :head(name) => heads.move(name, @path.distance_near(point))
  }
}

pub fn let_go(pointer: Int) { @grips.swap_remove(pointer) }

pub fn let_go_of_all() {
  for pointer in @grips.keys() { let_go(pointer) }
}
