// The record head, and the playback heads that light up as marks go by.
import ../drawing/strokes { strength }
import ../machine/controls { HeadName }
import ../state/engine
import ../state/heads
import ./rider { Caption, OnTape, Reach, Rider, seconds }

pub view RecordHead() {
  <g
    class="record"
    class.muted-head={not engine.controls.is_recording}
    class.paused={engine.seen.is_paused}
  >
    <OnTape distance={0}><Casing/></OnTape>
    <Caption distance={0} out={54.0} class="name">"REC"</Caption>
    if engine.seen.is_paused {
      <Caption distance={0} out={0.0} class="notice">"PAUSED"</Caption>
    }
  </g>
}

pub view HeadReach(name: HeadName) {
  <Reach part={:head(name)}>
    <rect class="reach" x="-36" y="-84" width="72" height="112" fill="transparent"/>
  </Reach>
}

// It's drawn where the machine has it, a little behind the pointer, so it's over what it plays.
pub view PlaybackHead(name: HeadName) {
  live reading = engine.seen.heads[Int(name)]
  live distance = @reading.distance
  live setting = heads.distance(name)
  live is_on = engine.controls.head(name).is_on
  live glow = if @is_on { strength(@reading.peak) } else { 0.0 }

  <Rider
    part={:head(name)}
    distance={@setting}
    on.nudge={heads.move(name, value)}
    aria-label="Head {name.number}"
  >
    <g class="head-{name.name}" class.muted-head={not @is_on}>
      <OnTape distance={@distance}>
        <circle class="glow" cy="-50" r={if @glow > 0.0 { 24.0 + 30.0 * @glow } else { 0.0 }}/>
        <Casing/>
      </OnTape>
      <Caption distance={@distance} out={54.0} class="name">"{name.number}"</Caption>
      <Caption distance={@distance} out={-52.0} class="delay">{seconds(@setting)}</Caption>
    </g>
  </Rider>
}

view Casing() {
  <path class="gap" d="M0 -27V27"/>
  <path class="casing" d="M-25 -74H25V-44Q25 -30 0 -24Q-25 -30 -25 -44Z" fill="url(#metal)"/>
  <rect class="tag" x="-20" y="-68" width="40" height="28" rx="5"/>
}
