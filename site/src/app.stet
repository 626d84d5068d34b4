import icons { Icon }
import widgets/tooltips
import ./state/engine
import ./state/speakers { BrowserSoundCard, SoundCard }
import ./state/typing
import ./views/block { SplicingBlock }
import ./views/deck { Deck }
import ./views/help { Help }
import ./views/keyboard { Keyboard }
import ./views/panels { EchoPanel, MotorPanel }

with SoundCard = BrowserSoundCard {}

view Page() {
  <main
    class="dark"
    on.pointerdown={speakers.wake()}
    on.pointerup={speakers.wake()}
    on.keydown={
      speakers.wake()
      typing.key_down(event)
    }
    on.keyup={typing.key_up(event)}
  >
    <header>
      <h1>"Hands on the Tape"</h1>
      if speakers.status is :missing {
        <p role="alert">"This browser won't make sound, so the tape runs in silence."</p>
      } else {
        <p>"Play a few keys, then bend and cut their echoes."</p>
      }
      if speakers.status is :asleep {
        <button class="primary" on.click={speakers.wake()}>
          <Icon name={icons.volume_2}/>"Turn the sound on"
        </button>
      }
      <button
        data-tip="Throw away the loop and any offcut, and start on blank tape."
        on.click={engine.send(:fresh_tape)}
      >
        "Fresh tape"
      </button>
      <Help/>
    </header>
    <Deck/>
    <SplicingBlock/>
    <div class="console">
      <EchoPanel/>
      <Keyboard/>
      <MotorPanel/>
    </div>
    <tooltips.Tooltips/>
  </main>
}
