import widgets/tooltips
import ./state/speakers { BrowserSoundCard, SoundCard }
import ./state/typing
import ./views/block { SplicingBlock }
import ./views/deck { Deck }
import ./views/keyboard { Keyboard }
import ./views/masthead { Masthead }
import ./views/panels { EchoPanel, MotorPanel }

with SoundCard = BrowserSoundCard {}

view Page() {
  <main
    class="dark"
    on.pointerdown={speakers.wake()}
    on.pointerup={speakers.wake()}
    on.keydown={
      speakers.wake()
      typing.key_down(event)
    }
    on.keyup={typing.key_up(event)}
  >
    <Masthead/>
    <Deck/>
    <SplicingBlock/>
    <div class="console">
      <EchoPanel/>
      <Keyboard/>
      <MotorPanel/>
    </div>
    <tooltips.Tooltips/>
  </main>
}
