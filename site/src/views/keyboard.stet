// The small keyboard, and its choice of voice.
import ../drawing/keys { Key, black_depth, key_at, white_keys }
import ../drawing/strokes { hue_of }
import ../machine/synth { Voice }
import ../state/playing

pub view Keyboard() {
  <section class="panel keyboard" aria-label="Keyboard">
    <div class="voices" role="group" aria-label="Voice">
      for voice in Voice.all {
        <button aria-pressed={voice == playing.voice} on.click={playing.choose_voice(voice)}>
          {voice.label}
        </button>
      }
    </div>
    <div
      id="keys"
      role="img"
      aria-label="Piano keys, which the letters from A to L and the row above them also play"
      on.pointerdown={
        if event.button == 0 and key_under(event) is some(key) {
          playing.press(:pointer(event.id), key)
        }
      }
      on.pointermove={if key_under(event) is some(key) { playing.slide(:pointer(event.id), key) }}
      on.pointerup={playing.lift(:pointer(event.id))}
      on.pointercancel={playing.lift(:pointer(event.id))}
      on.contextmenu={event.prevent_default()}
    >
      for key in Key.all { <PianoKey which={key}/> }
    </div>
  </section>
}

fn key_under(event: PointerEvent) -> Key? { key_at(event.x / event.width, event.y / event.height) }

view PianoKey(which: Key) {
  <div
    class="key"
    class.black={which.is_black}
    class.down={playing.is_down(which)}
    style.left="{100.0 * which.left() / white_keys}%"
    style.width="{100.0 * which.width() / white_keys}%"
    style.height="{if which.is_black { 100.0 * black_depth } else { 100.0 }}%"
    style.--hue="{hue_of(which.pitch)}"
  >
    {which.cap}
  </div>
}
