import widgets/tooltips
import ./state/actions
import ./state/engine
import ./state/playing
import ./state/reel
import ./state/speakers { BrowserSoundCard, SoundCard }
import ./state/splicing
import ./state/takes
import ./state/tapping
import ./state/timing  // Nothing calls this, but its tasks start with the page.
import ./state/typing
import ./views/action_button { ActionButton }
import ./views/block { SplicingBlock }
import ./views/deck { Deck }
import ./views/discarding { UndoOffer }
import ./views/keyboard { Keyboard }
import ./views/masthead { Masthead }
import ./views/panels { EchoPanel, MotorPanel }
import ./views/shelf { Takes }

with SoundCard = BrowserSoundCard {}

// Only these give the machine commands, and each claims which it gives. So nothing asks for an
// edit but a shortcut or a button, and nothing asks to throw tape away but its two buttons.
claim never uses engine.send except [
  actions.run,
  engine.adjust,
  playing.press,
  playing.lift,
  reel.turn,
  splicing.throw_away,
  splicing.start_afresh,
  splicing.undo,
]

claim never uses actions.run except [typing.key_down, ActionButton]
claim never uses splicing.throw_away except [SplicingBlock]
claim never uses splicing.start_afresh except [Masthead]
claim never uses splicing.undo except [UndoOffer]
claim never uses takes.discard except [Takes]

view Page() {
  <main
    class="dark"
    on.mount={tapping.hear_fingers()}
    on.pointerdown={speakers.wake()}
    on.pointerup={speakers.wake()}
    on.keydown={
      speakers.wake()
      typing.key_down(event)
    }
    on.keyup={typing.key_up(event)}
  >
    <Masthead/>
    <Deck/>
    <SplicingBlock/>
    <div class="console">
      <EchoPanel/>
      <Keyboard/>
      <MotorPanel/>
    </div>
    <Takes/>
    <tooltips.Tooltips/>
  </main>
}
