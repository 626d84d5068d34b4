// The reel that drives the tape, and the idler that keeps it taut.
import ../drawing/track { Track, radius, reel_center, units_per_sample }
import ../state/dragging
import ../state/engine

live degrees = (engine.seen.travel * units_per_sample / radius).to_degrees().floor_mod(360.0)

pub view Reel() {
  <g
    class="reel"
    class.held={dragging.is_held(:reel)}
    on.pointerdown={dragging.grab(event, :reel)}
    on.pointermove={}
    transform="translate({reel_center.x} {reel_center.y})"
  >
    <radialGradient id="metal" cx="0.35" cy="0.3" r="0.9">
      <stop offset="0" stop-color="#fbfbf8"/>
      <stop offset="0.55" stop-color="#c3c6c4"/>
      <stop offset="1" stop-color="#858b8b"/>
    </radialGradient>
    <circle class="flange" r="112" fill="url(#metal)"/>
    <g transform="rotate({@degrees})">
      <circle class="knurl" r="106" pathLength="240"/>
      for third in 0..3 {
        <path
          class="window"
          transform="rotate({third * 120})"
          d="M-14 -44L-42 -76A87 87 0 0 1 42 -76L14 -44A46 46 0 0 0 -14 -44Z"
        />
      }
      <circle class="hub" r="29"/>
      <path class="spindle" d="M0 0V-16M0 0L14 8M0 0L-14 8"/>
    </g>
  </g>
}

pub view Idler(track: Track) {
  <g class="idler" transform="translate({track.idler_center().x} {reel_center.y})">
    <g transform="rotate({@degrees})">
      <circle class="rim" r="107"/>
      for fifth in 0..5 {
        <path class="spoke" transform="rotate({fifth * 72})" d="M0 0Q22 -52 0 -104"/>
      }
    </g>
    <circle class="cap" r="19" fill="url(#metal)"/>
    <circle r="5"/>
  </g>
}
