// The gauges along the foot of the deck.
import ../drawing/strokes { strength }
import ../state/engine
import ./rider { seconds }

const meter_bars = 20

live percent = (engine.seen.speed * 100.0).round().to_int_clamped()
live loudest = engine.seen.marks.map(mark => mark.peak).max() else panic("a loop has marks")
live lit_bars = (strength(@loudest) * F64(meter_bars)).round().to_int_clamped()

pub view Gauges() {
  <dl>
    <div><dt>"Lap"</dt><dd id="lap">{seconds(engine.seen.length)}</dd></div>
    <div><dt>"Reel"</dt><dd id="speed">"{@percent}%"</dd></div>
    <div>
      <dt>"Tape peak"</dt>
      <dd>
        <span class="sr-only">"{@lit_bars} of {meter_bars}"</span>
        for bar in 0..meter_bars { <i class="bar" class.lit={bar < @lit_bars}></i> }
      </dd>
    </div>
    <div>
      <dt>"Limiter"</dt>
      <dd id="limiter" class.reined={engine.seen.is_reined_in}>
        if engine.seen.is_reined_in { "REINING IN" } else { "AT REST" }
      </dd>
    </div>
  </dl>
}
