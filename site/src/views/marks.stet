// What's on a length of tape.
import ../drawing/strokes { Drawing }

pub view Marks(drawing: Drawing) {
  <path class="flipped" d={drawing.flipped} stroke="#16283a" stroke-width="7"/>
  <g class="marks" stroke-width="3.6">
    for stroke in drawing.strokes {
      <path d={stroke.path} stroke="hsl({stroke.color.hue} 88% {stroke.color.lightness}%)"/>
    }
  </g>
  <path class="splices" d={drawing.splices} stroke="#fffaf0" stroke-width="9" opacity="0.85"/>
}
