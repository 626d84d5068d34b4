// What each pointer is holding on the deck. Several fingers can hold different things at once.
import ../drawing/blades { Blade }
import ../drawing/track { Point }
import ../machine/controls { HeadName }
import ./engine
import ./heads
import ./layout
import ./reel
import ./splicing
import ./takes

pub type Part = reel | head(HeadName) | blade(Blade)

// `last` is where the pointer was, once the deck has heard from it. A head or a blade stays `lead`
// samples ahead of the pointer, as it was when it was taken hold of. `laps` is 0 unless the pointer
// has gone past the record head, where the part has to stop.
type Grip { part: Part, last: Point? = none, lead: Int = 0, laps: Int = 0 }

var grips = Map<Int, Grip>()

pub fn is_held(part: Part) -> Bool { @grips.any((_, grip) => grip.part == part) }

pub fn grab(event: PointerEvent, part: Part) {
  if event.button != 0 or is_held(part) { return }
  takes.stop_listening()
  @grips[event.id] = Grip { part }
  if part is :reel { reel.set_gripped(true) }
}

pub fn move(pointer: Int, point: Point) {
  grip = @grips.get(pointer) else return
  under = layout.path.distance_near(point)
  length = engine.seen.length
  last = grip.last else {
    // A part that's close to the record head can be held from the other side of that.
    ahead = drawn_at(grip.part) - under
    laps = (ahead + length / 2).floor_div(length)
    @grips[pointer] = Grip { ..grip, last: point, lead: ahead - laps * length, laps }
    return
  }

  laps = layout.path.laps_after(grip.laps, last, point)
  @grips[pointer] = Grip { ..grip, last: point, laps }
  distance = under + laps * length + grip.lead
  match grip.part {
    :reel => reel.turn(last, point)
    :head(name) => heads.move(name, distance)
    :blade(blade) => splicing.move_blade(blade, distance)
  }
}

// How far a part is from the record head, which is on the reel.
fn drawn_at(part: Part) -> Int {
  match part {
    :reel => 0
    :head(name) => engine.seen.heads[Int(name)].distance
    :blade(blade) => splicing.distance(blade)
  }
}

pub fn let_go(pointer: Int) {
  grip = @grips.swap_remove(pointer) else return
  if grip.part is :reel { reel.set_gripped(false) }
}

pub fn let_go_of_second_blade() { @grips.retain((_, grip) => grip.part is not :blade(:second)) }

// That blade leaves the deck whenever there's an offcut, as there may be after Undo.
task follow_block {
  run while splicing.has_offcut

  let_go_of_second_blade()
}

pub fn let_go_of_all() {
  for pointer in @grips.keys() { let_go(pointer) }
}
