// The Take button, and the shelf that the takes are kept on.
import icons { Icon }
import ../drawing/strokes { strength }
import ../rules/tape { sample_rate }
import ../state/downloads
import ../state/engine
import ../state/speakers
import ../state/takes
import ../takes/overview { Label }
import ../takes/performance { bars }
import ../takes/shelf { places }
import ./action_button { ActionButton }
import ./discarding { DiscardButton }

// A discarded take keeps its place for as long as Undo is offered.
live numbers = {
  var placed = engine.overview.labels.map(label => label.number)
  if takes.undoable is some(number) { placed.push(number) }
  placed.sorted()
}

live advice = if not speakers.can_sound {
  "Takes need sound, and this browser won't make any."
} else if engine.overview.listening is some(place) {
  "You're hearing take {place.number}, while the tape waits."
} else if engine.overview.notice is some(notice) {
  notice.text
} else if takes.running is some(running) {
  if speakers.status is :asleep | :starting {
    "The take is waiting for the sound to come on."
  } else if running.is_ringing_out {
    "The take is ringing out."
  } else {
    "A take is running. Press again to end it."
  }
} else {
  "Keeps all that you hear, from 10 seconds before you press."
}

// Minutes and seconds, to the nearest tenth.
fn clock(samples: Int) -> Text {
  tenths = (samples * 10 + sample_rate / 2) / sample_rate
  "{tenths / 600}:{(tenths / 10 % 60).zero_pad(2)}.{tenths % 10}"
}

pub view Takes() {
  <section class="panel takes" aria-label="Takes">
    <div class="starter">
      <ActionButton
        does={:press_take}
        aria-label="Take"
        aria-describedby="take-length take-advice"
        aria-pressed={takes.running is not none}
        disabled={not speakers.can_sound}
      >
        <Icon name={icons.clapperboard}/>"Take"
        if takes.running is some(running) {
          <span id="take-length" role="timer">{clock(running.length)}</span>
        }
      </ActionButton>
      <p id="take-advice" aria-live="polite" class.notice={@advice == engine.overview.notice?.text}>
        {@advice}
      </p>
    </div>
    <ol aria-label="Shelf" tabindex="-1">
      for number in @numbers {
        if engine.overview.labels.first_where(label => label.number == number) is some(label) {
          <KeptTake label={label}/>
        } else {
          <DiscardedTake number={number}/>
        }
      }
      for _ in @numbers.size..places { <li class="vacant">"Room for a take"</li> }
    </ol>
  </section>
}

view KeptTake(label: Label) {
  live is_saved = downloads.saved.has(label.number)
  live played = if engine.overview.listening is some(place) and place.number == label.number {
    some(place.at)
  } else {
    none
  }

  <li class="kept">
    <div class="title">
      <h2>"Take {label.number}"</h2>
      <span class="length">
        if @played is some(at) { "{clock(at)} / " }
        {clock(label.length)}
      </span>
    </div>
    <svg
      viewBox="0 -1 {bars} 2"
      preserveAspectRatio="none"
      role="img"
      aria-label="The loudness of take {label.number}"
    >
      <path d={picture_of(label.outline)}/>
      if @played is some(at) {
        <rect y="-1" width={F64(bars * at) / F64(label.length)} height="2"/>
      }
    </svg>
    <button
      aria-label={
        if @played is none { "Listen to take {label.number}" } else { "Stop take {label.number}" }
      }
      class.primary={@played is not none}
      disabled={not takes.can_listen}
      on.click={if @played is none { takes.listen(label.number) } else { takes.stop_listening() }}
    >
      if @played is none { "Listen" } else { "Stop" }
    </button>
    <span class="state" class.notice={not @is_saved}>
      if engine.overview.saving.has(label.number) {
        "Saving…"
      } else if @is_saved {
        "Saved"
      } else {
        "Not saved"
      }
    </span>
    <button aria-label="Save take {label.number}" on.click={takes.save(label.number)}>
      "Save take"
    </button>
    <DiscardButton aria-label="Discard take {label.number}" on.press={takes.discard(label.number)}>
      "Discard"
    </DiscardButton>
  </li>
}

// Its button is well away from where Discard was, so a double click presses only one of the two.
view DiscardedTake(number: Int) {
  <li class="discarded">
    <p role="status">"Take {number} discarded"</p>
    <button aria-label="Undo discarding take {number}" on.click={takes.undo()}>"Undo"</button>
  </li>
}

// Silence is a thin line.
fn picture_of(outline: [Int]) -> Text {
  var path = ""
  for bar, peak in outline {
    reach = max(strength(peak), 0.03).to_fixed(2)
    path.add("M{bar}.5 -{reach}V{reach}")
  }

  path
}
