// The two blades on the deck, and the stretch between them.
import ../drawing/blades { Blade }
import ../drawing/strokes { tape_width }
import ../state/engine
import ../state/layout
import ../state/splicing
import ./rider { OnTape, Reach, Rider }

// This lies under the tape, and shows along both of its edges.
pub view CuttingMat() {
  live stretch = splicing.stretch

  <path
    class="mat"
    d={layout.path.outline()}
    pathLength={engine.seen.length}
    stroke-dasharray="0 {@stretch.near} {@stretch.far - @stretch.near} {engine.seen.length}"
    stroke-width={tape_width + 16.0}
  />
}

pub view RazorReach(blade: Blade) {
  <Reach part={:blade(blade)} distance={splicing.distance(blade)}>
    <rect class="reach" x="-32" y="-28" width="64" height="116" fill="transparent"/>
  </Reach>
}

pub view Razor(blade: Blade) {
  live distance = splicing.distance(blade)

  <Rider
    part={:blade(blade)}
    distance={@distance}
    on.nudge={splicing.move_blade(blade, value)}
    aria-label={blade.label}
  >
    <OnTape distance={@distance}>
      <path class="line" d="M0 -35V30"/>
      <path class="steel" d="M0 27L13 46V86H-13V46Z" fill="url(#metal)"/>
      <path class="grip" d="M-13 60H13V86H-13Z"/>
      <path class="ridges" d="M-7 67H7M-7 73H7M-7 79H7"/>
    </OnTape>
  </Rider>
}
