// The button that explains how to play.
import widgets/dialog
import widgets/shortcuts
import ../state/actions { commands }
import ../state/typing

data Idea { key step: Text, outcome: Text }

const ideas = [
  Idea {
    step: "Play one note.",
    outcome: "Its mark sounds as it passes each head, and comes round darker on every lap.",
  },
  Idea { step: "Slide a head.", outcome: "Its echo swoops, and lands on a new beat." },
  Idea {
    step: "Thumb the reel.",
    outcome: "Hold it to stop the tape, or wind it either way. < and > slow and hurry it.",
  },
  Idea {
    step: "Cut, flip and splice.",
    outcome: "Catch a note and its repeats between the blades, and they'll swell up backward.",
  },
  Idea {
    step: "Flip in place.",
    outcome: "Z is the quick way to a swell. It takes one press, and the rest keeps its time.",
  },
  Idea {
    step: "Flip it back.",
    outcome: "While the tape stays still, a second flip of the same stretch leaves no trace.",
  },
  Idea {
    step: "Let a splice heal.",
    outcome: "Its white line goes as it's recorded over, and new notes have no gap there.",
  },
  Idea {
    step: "Turn Record off.",
    outcome: "The loop stops fading and nothing heals, so you can cut it at leisure.",
  },
  Idea {
    step: "Use both hands.",
    outcome: "On a touch screen, hold the reel or a key, and tap any button with another finger.",
  },
  Idea {
    step: "Turn Feedback right up.",
    outcome: "The echoes build until the limiter holds them.",
  },
]

pub view Help() {
  var is_open = false

  <button
    on.click={
      // A key's release never leaves a dialog.
      typing.let_go_of_keys()
      @is_open = true
    }
  >
    "Help"
  </button>
  if @is_open {
    <dialog.Dialog class="help" aria-label="How to play" on.close={@is_open = false}>
      <div class="halves" tabindex="-1" autofocus>
        <section>
          <h2>"Things to try"</h2>
          <ol>
            for idea in ideas { <li><b>{idea.step}</b>" {idea.outcome}"</li> }
          </ol>
        </section>
        <section>
          <h2>"Keys"</h2>
          <shortcuts.Sheet commands={commands}/>
          <p class="aside">"Each is at its place on a US keyboard, whatever yours types there."</p>
          <p class="aside">
            "While the sound is starting, the tape runs in silence and records what you play."
          </p>
        </section>
        <section class="about-takes">
          <h2>"Takes"</h2>
          <p>
            <b>"Take"</b>
            " keeps all that you hear, where Record only writes on the tape. It starts 10 seconds"
            " before you press it, rings out for 2 seconds after you press it again, and lasts five"
            " minutes at most. The shelf holds three. "
            <b>"Listen"</b>
            " plays one while the tape waits, until you touch the instrument. "
            <b>"Save take"</b>
            " downloads it, and a reload keeps nothing."
          </p>
        </section>
      </div>
      <button class="primary" on.click={@is_open = false}>"Back to the tape"</button>
    </dialog.Dialog>
  }
}
