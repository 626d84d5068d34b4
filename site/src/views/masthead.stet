// The title, and the buttons that aren't part of the instrument.
import browser
import icons { Icon }
import ../machine/wav { wav_of }
import ../state/engine
import ../state/speakers
import ../state/splicing
import ./discarding { DiscardButton, UndoOffer }
import ./help { Help }

action save_loop() {
  skip if running

  levels = await engine.copy_loop()
  bytes = wav_of(levels, engine.controls.samples_a_second())
  Files.download(File([Uint8Array(bytes)], "tape-loop.wav"))
}

pub view Masthead() {
  <header>
    <h1>"Hands on the Tape"</h1>
    <div class="invitation">
      match speakers.status {
        :asleep => <button class="primary" on.click={speakers.wake()}>
          <Icon name={icons.volume_2}/>"Turn the sound on"
        </button>
        :starting => <p class="starting">"The sound is starting…"</p>
        :awake => <p>"Play a few keys, then bend and cut their echoes."</p>
        :missing => <p role="alert">
          "This browser won't make sound, so the tape runs in silence."
        </p>
      }
    </div>
    <UndoOffer/>
    <div class="tools">
      <DiscardButton
        data-tip="Throw away the loop and any offcut, and start on blank tape."
        on.press={splicing.start_afresh()}
      >
        "Fresh tape"
      </DiscardButton>
      <button
        data-tip="Download one lap of the tape as a WAV file. An offcut on the block is left out."
        on.click={save_loop()}
      >
        "Save loop"
      </button>
      <Help/>
    </div>
  </header>
}
