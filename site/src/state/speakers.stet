// Gets the browser's leave to make sound, which it gives only after a click, a tap or a key.
import browser
import ../rules/tape { sample_rate }
import ./handover

// The audio thread doesn't follow a test's clock. So a test has no sound, or else a simulated card,
// for which the sound is made on the page and goes nowhere.
pub type Card = absent | real | simulated

pub port SoundCard {
  kind() -> Card
}

pub data BrowserSoundCard {}

pub BrowserSoundCard is SoundCard {
  fn kind(self) -> Card {
    if window.supports("AudioContext") and window.supports("AudioWorkletNode") {
      :real
    } else {
      :absent
    }
  }
}

// It's `starting` from when the browser will allow sound until there is some.
pub type Status = asleep | starting | awake | missing

pub var card = SoundCard.kind()
pub var status = Status.asleep
pub var context: AudioContext? = none

pub live can_sound = @card is not :absent and @status is not :missing

pub action wake() {
  overlap if running

  if @status is :awake | :missing { return }
  if @card is :simulated {
    @status = :awake
    return
  }

  if @context is none { open() }
  audio = @context else return give_up()
  if is_allowed() { @status = :starting }
  await audio.resume() catch _ { return give_up() }
  note_state(audio)
}

// A finger that has only landed doesn't give leave, and nor does Escape.
fn is_allowed() -> Bool {
  navigator.supports("userActivation") and navigator.user_activation.has_been_active
}

pub fn note_handover(audio: AudioContext) {
  if audio.state is :running { note_state(audio) }
}

pub fn give_up() { @status = :missing }

fn open() {
  if @card is :absent { return }
  @context = AudioContext(sample_rate: F64(sample_rate)) catch _ { return }
}

// A phone may put the sound back to sleep, as it does for a call.
task follow_state {
  run while @context is not none

  audio = @context else return
  audio.on_statechange(_ => note_state(audio))
  await until @status is :missing
}

fn note_state(audio: AudioContext) {
  if @status is :missing { return }
  @status = if audio.state is not :running {
    :asleep
  } else if handover.is_done() {
    :awake
  } else {
    :starting
  }
}
