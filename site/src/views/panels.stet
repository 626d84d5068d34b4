// The switches and faders on each side of the keyboard.
import ../machine/controls { HeadName }
import ../state/engine { adjust }
import ../state/heads
import ./action_button { ActionButton }

pub view EchoPanel() {
  <section class="panel" aria-label="Echo">
    <div class="switches">
      <fieldset>
        <legend>"Listen to"</legend>
        for name in HeadName.all {
          <button
            class="head-{name.name}"
            aria-label="Listen to head {name.number}"
            aria-pressed={engine.controls.head(name).is_on}
            on.click={heads.toggle(name)}
          >
            "{name.number}"
          </button>
        }
      </fieldset>
      <fieldset>
        <legend>"Feed back"</legend>
        for name in HeadName.all {
          <button
            class="head-{name.name}"
            aria-label="Feed back head {name.number}"
            aria-pressed={engine.controls.source == name}
            on.click={heads.feed_back(name)}
          >
            "{name.number}"
          </button>
        }
      </fieldset>
    </div>
    <Fader
      label="Feedback"
      tip="How much of one head is recorded again. Over 100%, it can run away."
      most={130}
      percent={engine.controls.feedback}
      on.slide={adjust((edit it) => it.feedback = value)}
    />
    <Fader
      label="Sustain"
      tip="How much of the loop lasts from one lap to the next."
      percent={engine.controls.sustain}
      on.slide={adjust((edit it) => it.sustain = value)}
    />
    <Fader
      label="Darkening"
      tip="How much treble each lap and each repeat loses."
      percent={engine.controls.darkening}
      on.slide={adjust((edit it) => it.darkening = value)}
    />
  </section>
}

pub view MotorPanel() {
  <section class="panel" aria-label="Transport">
    <div class="switches">
      <fieldset>
        <legend>"Transport"</legend>
        <ActionButton
          does={:motor}
          data-tip="Stop the tape, to line up a cut."
          aria-pressed={engine.controls.is_running}
        >
          "Motor"
        </ActionButton>
        <ActionButton
          does={:record}
          data-tip="Turn this off to keep the loop as it is, and play over it."
          aria-pressed={engine.controls.is_recording}
        >
          "Record"
        </ActionButton>
        <ActionButton
          does={:riff}
          data-tip="Four bars that play themselves, while you work the tape."
          aria-pressed={engine.controls.is_riffing}
        >
          "Riff"
        </ActionButton>
      </fieldset>
    </div>
    <Fader
      label="Speed"
      least={50}
      most={200}
      percent={engine.controls.speed}
      on.slide={adjust((edit it) => it.speed = value)}
    />
    <Fader
      label="Wobble"
      percent={engine.controls.wobble}
      on.slide={adjust((edit it) => it.wobble = value)}
    />
    <Fader
      label="Volume"
      percent={engine.controls.volume}
      on.slide={adjust((edit it) => it.volume = value)}
    />
  </section>
}

view Fader(
  label: Str,
  percent: Int,
  least: Int = 0,
  most: Int = 100,
  tip: Str? = none,
  on.slide: Int,
) {
  // The input has the tip too, since a label never gets the focus.
  <label class="fader" data-tip={tip}>
    {label}
    <input
      type="range"
      aria-label={label}
      data-tip={tip}
      min={least}
      max={most}
      step="5"
      value={percent}
      on.input={on.slide(value)}
    />
    <span>"{percent}%"</span>
  </label>
}
