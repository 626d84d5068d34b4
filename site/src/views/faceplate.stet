// What's printed on the deck, and the gauges that are set into it.
import ../drawing/strokes { strength }
import ../machine/controls { HeadName }
import ../state/engine
import ./rider { seconds }

const meter_bars = 20

live percent = (engine.seen.speed * 100.0).round().to_int_clamped()
live loudest = engine.seen.marks.map(mark => mark.peak).max() else panic("a loop has marks")
live lit_bars = (strength(@loudest) * F64(meter_bars)).round().to_int_clamped()

pub view Faceplate() {
  <g class="hints">
    <text x="88" y="40">"Drag the reel,"</text>
    <text x="88" y="60">"or hold < or >"</text>
    <text x="1112" y="40">"Slide the heads"</text>
    <text x="1112" y="60">"along the tape"</text>
  </g>
  <text class="model" x="600" y="181">"THREE-HEAD TAPE ECHO"</text>
  for name in HeadName.all {
    <rect class="stripe head-{name.name}" x={450 + 100 * Int(name)} y="197" width="100" height="6"/>
  }
  <path class="slot" d="M455 225H975"/>
  <path class="ruler" d="M454 241H977"/>
  <Gauge x={258} width={88} label="LAP">
    <text id="lap" class="figure">{seconds(engine.seen.length)}</text>
  </Gauge>
  <Gauge x={424} width={76} label="SPEED">
    <text id="speed" class="figure">"{@percent}%"</text>
  </Gauge>
  <Gauge x={712} width={252} label="TAPE PEAK">
    for bar in 0..meter_bars {
      <rect
        class="bar"
        class.lit={bar < @lit_bars}
        x={bar * 12 - 118}
        y="-8"
        width="8"
        height="16"
      />
    }
  </Gauge>
  <Gauge x={986} width={104} label="LIMITER">
    <text id="limiter" class.reined={engine.seen.is_reined_in}>
      if engine.seen.is_reined_in { "REINING IN" } else { "AT REST" }
    </text>
  </Gauge>
}

view Gauge(x: Int, width: Int, label: Str, children: view()) {
  <g transform="translate({x} 423)">
    <rect class="glass" x={-width / 2} y="-15" width={width} height="30" rx="5"/>
    children()
    <text class="legend" x={-width / 2 - 8}>{label}</text>
  </g>
}
