// The top of the machine, where the tape runs.
import ../drawing/strokes { draw, tape_width }
import ../drawing/track { Track, height, width }
import ../state/engine
import ./marks { Marks }
import ./wheels { Idler, Reel }

live path = Track(engine.seen.length)
live drawing = draw(engine.seen.marks, index => @path.spot(engine.seen.distance_of(index)))

pub view Deck() {
  <div class="plate">
    <svg id="deck" viewBox="0 0 {width} {height}" role="group" aria-label="Tape deck">
      <Idler track={@path}/>
      <path class="shadow" d={@path.outline()} stroke-width={tape_width + 4.0}/>
      <path class="tape" d={@path.outline()} stroke-width={tape_width}/>
      <Marks drawing={@drawing}/>
      <Reel/>
    </svg>
  </div>
}
