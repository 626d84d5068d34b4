// The record head, and the playback heads that light up as marks go by.
import ../drawing/strokes { strength, tape_width }
import ../machine/controls { HeadName }
import ../state/engine
import ../state/heads
import ../state/layout
import ./rider { Caption, OnTape, Reach, Rider, seconds }

pub view RecordHead() {
  <g
    class="record"
    class.muted-head={not engine.controls.is_recording}
    class.paused={engine.seen.is_paused}
  >
    <Gap distance={0} casing={0}/>
    <OnTape distance={0}><Casing/></OnTape>
    <Caption distance={0} out={54.0} class="name">"REC"</Caption>
    if engine.seen.is_paused {
      <Caption distance={0} out={0.0} class="notice">"PAUSED"</Caption>
    }
  </g>
}

pub view HeadReach(name: HeadName) {
  <Reach part={:head(name)} distance={layout.casings[Int(name)]}>
    <rect class="reach" x="-36" y="-84" width="72" height="112" fill="transparent"/>
  </Reach>
}

// It's drawn apart from its head, so that it never lies over another's number.
pub view HeadGlow(name: HeadName) {
  live is_on = engine.controls.head(name).is_on
  live glow = if @is_on { strength(engine.seen.heads[Int(name)].peak) } else { 0.0 }

  <OnTape distance={layout.casings[Int(name)]}>
    <circle
      class="glow head-{name.name}"
      cy="-50"
      r={if @glow > 0.0 { 24.0 + 30.0 * @glow } else { 0.0 }}
    />
  </OnTape>
}

// It's drawn where the machine has it, a little behind the pointer, so it's over what it plays.
pub view PlaybackHead(name: HeadName) {
  live casing = layout.casings[Int(name)]
  live setting = heads.distance(name)
  live is_on = engine.controls.head(name).is_on

  <Rider
    part={:head(name)}
    distance={@setting}
    on.nudge={heads.move(name, value)}
    aria-label="Head {name.number}"
  >
    <g class="head-{name.name}" class.muted-head={not @is_on}>
      <Gap distance={engine.seen.heads[Int(name)].distance} casing={@casing}/>
      <OnTape distance={@casing}><Casing/></OnTape>
      <Caption distance={@casing} out={54.0} class="name">"{name.number}"</Caption>
      <Caption distance={layout.delays[Int(name)]} out={-52.0} class="delay">
        {seconds(@setting)}
      </Caption>
    </g>
  </Rider>
}

// A line across the tape just where the head plays, which leads on to its casing.
view Gap(distance: Int, casing: Int) {
  live inner = layout.path.spot(distance).outward(-tape_width / 2.0)
  live bend = layout.path.spot(distance).outward(10.0)
  live tip = layout.path.spot(casing).outward(tape_width / 2.0)

  <path class="gap" d="M{@inner.x} {@inner.y}L{@bend.x} {@bend.y}L{@tip.x} {@tip.y}"/>
}

view Casing() {
  <path class="casing" d="M-25 -74H25V-44Q25 -30 0 -24Q-25 -30 -25 -44Z" fill="url(#metal)"/>
  <rect class="tag" x="-20" y="-68" width="40" height="28" rx="5"/>
}
