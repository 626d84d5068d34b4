// The top of the machine, where the tape runs.
import ../drawing/blades { Blade }
import ../drawing/strokes { draw, tape_width }
import ../drawing/track { Point, height, width }
import ../machine/controls { HeadName }
import ../state/dragging
import ../state/engine
import ../state/layout
import ../state/splicing
import ./faceplate { Faceplate }
import ./gauges { Gauges }
import ./marks { Marks }
import ./razors { CuttingMat, Razor, RazorReach }
import ./tape_heads { HeadGlow, HeadReach, PlaybackHead, RecordHead }
import ./wheels { Idler, Reel }

live drawing = draw(engine.seen.marks, index => layout.path.spot(engine.seen.distance_of(index)))
live blades = Blade.all.filter(blade => blade is :first or not splicing.has_offcut)

pub view Deck() {
  <div class="plate">
    <p class="hint">"Drag the reel, the heads and the blades."</p>
    <svg
      id="deck"
      viewBox="0 0 {width} {height}"
      role="group"
      aria-label="Tape deck"
      on.pointerdown={dragging.move(event.id, point_of(event))}
      on.pointermove={dragging.move(event.id, point_of(event))}
      on.pointerup={dragging.let_go(event.id)}
      on.pointercancel={dragging.let_go(event.id)}
    >
      <Faceplate/>
      if not splicing.has_offcut { <CuttingMat/> }
      <Idler track={layout.path}/>
      <path class="shadow" d={layout.path.outline()} stroke-width={tape_width + 4.0}/>
      <path class="tape" d={layout.path.outline()} stroke-width={tape_width}/>
      <Marks drawing={@drawing}/>
      <Reel/>
      for name in HeadName.all { <HeadGlow name={name}/> }
      <RecordHead/>
      for blade in @blades { <RazorReach blade={blade}/> }
      for name in HeadName.all { <HeadReach name={name}/> }
      for blade in @blades { <Razor blade={blade}/> }
      for name in HeadName.all { <PlaybackHead name={name}/> }
    </svg>
    <Gauges/>
  </div>
}

// The event gives pixels on the screen, and the deck may be drawn at any size.
fn point_of(event: PointerEvent) -> Point {
  scale = width / event.width
  Point { x: event.x * scale, y: event.y * scale }
}
