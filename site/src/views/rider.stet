// Something that sits on the tape, and slides along it by the pointer or the arrow keys.
import ../state/dragging { Part }
import ../state/engine
import ../state/layout

// An arrow key moves it by this many samples, which is a twentieth of a second.
const nudge = 1600

// The part that a pointer has given the focus. It gets no ring, whatever keys are played next.
var pressed: Part? = none

fn grab(event: PointerEvent, part: Part) {
  @pressed = part
  dragging.grab(event, part)
}

// How long this much tape takes to go by, at the speed that's set.
pub fn seconds(samples: Int) -> Text {
  "{(F64(samples) / F64(engine.controls.samples_a_second())).to_fixed(2)} s"
}

// Puts the origin on the middle of the tape, with up pointing out of the loop.
pub view OnTape(distance: Int, children: view()) {
  live spot = layout.path.spot(distance)

  <g transform="translate({@spot.point.x} {@spot.point.y}) rotate({@spot.turn.to_degrees()})">
    children()
  </g>
}

// Words that stay the right way up, `out` from the middle of the tape.
pub view Caption(distance: Int, out: F64, children: view(), ...text) {
  live point = layout.path.spot(distance).outward(out)

  <g transform="translate({@point.x} {@point.y})"><text ...>children()</text></g>
}

fn id_of(part: Part) -> Text {
  match part {
    :reel => "reel"
    :head(name) => name.name
    :blade(blade) => blade.name
  }
}

// An unseen margin that makes a rider easier to take hold of. It's drawn apart from its rider, so
// that it can lie under all of them.
pub view Reach(part: Part, distance: Int, children: view()) {
  <g
    style.cursor={if dragging.is_held(part) { "grabbing" } else { "grab" }}
    on.pointerdown={grab(event, part)}
    on.pointermove={}
    on.mousedown.prevent={Window.focus("rider-{id_of(part)}")}
  >
    <OnTape distance={distance}>children()</OnTape>
  </g>
}

pub view Rider(part: Part, distance: Int, on.nudge: Int, children: view(), ...g) {
  <g
    id="rider-{id_of(part)}"
    role="slider"
    tabindex="0"
    aria-valuemin="0"
    aria-valuemax={engine.seen.length}
    aria-valuenow={distance}
    aria-valuetext="{seconds(distance)} after the record head"
    class.held={dragging.is_held(part)}
    class.pressed={@pressed == part}
    on.blur={if @pressed == part { @pressed = none }}
    on.pointerdown={grab(event, part)}
    on.pointermove={}
    on.keydown={
      match event.key {
        "ArrowRight" | "ArrowUp" => on.nudge(distance + nudge)
        "ArrowLeft" | "ArrowDown" => on.nudge(distance - nudge)
        else => return
      }
      event.prevent_default()
    }
    ...
  >
    children()
  </g>
}
