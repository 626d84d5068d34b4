import ./state/engine
import ./state/playing
import ./state/typing
import ./views/deck { Deck }
import ./views/keyboard { Keyboard }

view Page() {
  <main class="dark" on.keydown={typing.key_down(event)} on.keyup={typing.key_up(event)}>
    <header>
      <h1>"Hands on the Tape"</h1>
      <button aria-pressed={engine.controls.is_riffing} on.click={playing.toggle_riff()}>
        "Riff"
      </button>
    </header>
    <Deck/>
    <div class="console">
      <Keyboard/>
    </div>
  </main>
}
