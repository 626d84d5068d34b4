// What's printed on the deck, and the slot that the idler slides along.
import ../machine/controls { HeadName }

pub view Faceplate() {
  <g class="hints">
    <text x="88" y="40">"Drag the reel,"</text>
    <text x="88" y="60">"or hold < or >"</text>
    <text x="1112" y="40">"Slide the heads"</text>
    <text x="1112" y="60">"along the tape"</text>
  </g>
  <text class="model" x="602" y="181">"THREE-HEAD TAPE ECHO"</text>
  for name in HeadName.all {
    <rect class="stripe head-{name.name}" x={450 + 100 * Int(name)} y="197" width="100" height="6"/>
  }
  <path class="slot" d="M455 225H975"/>
  <path class="ruler" d="M454 241H977"/>
}
