// What's printed on the deck, and the gauges that are set into it.
import ../state/engine

live percent = (engine.seen.speed * 100.0).round().to_int_clamped()

pub view Faceplate() {
  <g class="hints">
    <text x="88" y="40">"Drag the reel,"</text>
    <text x="88" y="60">"or hold < or >"</text>
    <text x="1112" y="40">"Slide the heads"</text>
    <text x="1112" y="60">"along the tape"</text>
  </g>
  <Gauge x={400} width={76} label="SPEED">
    <text id="speed" class="figure">"{@percent}%"</text>
  </Gauge>
}

view Gauge(x: Int, width: Int, label: Str, children: view()) {
  <g transform="translate({x} 174)">
    <rect class="glass" x={-width / 2} y="-15" width={width} height="30" rx="5"/>
    children()
    <text class="legend" y="26">{label}</text>
  </g>
}
