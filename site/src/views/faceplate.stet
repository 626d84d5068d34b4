// What's printed on the deck, and the slot that the idler slides along. Words are left out
// altogether while something is in their way.
import ../drawing/track { radius }
import ../machine/controls { HeadName }
import ../state/layout

// Where the machine's name ends, on the right.
const name_end = 752.0

// From the middle of a head's casing to the edge of its glow.
const head_reach = 58.0

pub view Faceplate() {
  <Hint x={88.0} first="Drag the reel," second="or hold < or >"/>
  <Hint x={1112.0} first="Slide the heads" second="along the tape"/>
  if layout.path.idler_center().x - radius > name_end {
    <text class="model" x="602" y="183">"THREE-HEAD TAPE ECHO"</text>
    for name in HeadName.all {
      <rect
        class="stripe head-{name.name}"
        x={450 + 100 * Int(name)}
        y="197"
        width="100"
        height="6"
      />
    }
  }
  <path class="slot" d="M455 225H975"/>
  <path class="ruler" d="M454 241H977"/>
}

// Its two lines fit in a box that's 130 wide and 44 high, whose middle is 50 from the top.
view Hint(x: F64, first: Str, second: Str) {
  live is_clear = layout.casings.all(distance => {
    head = layout.path.spot(distance).outward(54.0)
    (head.x - x).abs() > 65.0 + head_reach or (head.y - 50.0).abs() > 22.0 + head_reach
  })

  if @is_clear {
    <g class="hints">
      <text x={x} y="40">{first}</text>
      <text x={x} y="60">{second}</text>
    </g>
  }
}
