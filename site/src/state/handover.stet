// Runs the studio, first on the page in silence, and then aloud on the audio thread.
//
// The studio is never kept in a var of the page, which would make every change to its tape slower.
import browser
import sound
import ../machine/machine { Machine }
import ../rules/tape { sample_rate }
import ../takes/errand { Errand }
import ../takes/output { Output }
import ../takes/studio { Studio }
import ./engine
import ./speakers

// The riff has been playing for this many samples when the page opens, so the tape isn't bare.
const head_start = 136_000

// Catching up is many times quicker than playing, so little is left after this many rounds.
const most_rounds = 3

// While a copy of the studio is `catching_up` on the audio thread, the page's own runs on. `missed`
// has the errands that only the page's has run.
type Stage = on_page | catching_up(missed: List<Errand>) | handed_over

var stage = Stage.on_page

pub fn is_done() -> Bool { @stage is :handed_over }

// The tape turns in silence until there can be sound, and goes on so if there can't.
task run_on_page {
  run while not is_done()

  var studio = Studio(Machine(engine.controls))
  studio.run_unheard(head_start)
  loop {
    next = await engine.next_errand()

    // A test's simulated card has no audio thread, so the page stands in for its speakers.
    is_heard = speakers.card is :simulated and speakers.status is :awake
    if is_heard { studio.run(next.elapsed) }
    engine.receive(next.run(edit studio, is_heard: is_heard))

    if edit @stage is :catching_up(missed) {
      missed.push(next)
    } else if speakers.status is :starting and speakers.context is some(context) {
      run_on_audio_thread(studio, context)
    }
  }
}

// Carries on with a copy of the studio. It ends only if the audio thread can't start.
action run_on_audio_thread(studio: Studio, context: AudioContext) {
  skip if running

  @stage = :catching_up([])
  var (node, kept) = await sound.keep(
    context,
    () => Output(studio),
    Output.fill,
    channels: 2,
  ) else {
    @stage = :on_page
    return speakers.give_up()
  }

  node.connect(context.destination)
  var missed = take_missed()
  for _ in 0..most_rounds {
    if missed.sum(next => next.elapsed) < sample_rate / 10 { break }
    await kept.run((edit it) => it.catch_up(missed))
    missed = take_missed()
  }

  @stage = :handed_over
  speakers.note_handover(context)
  await kept.run((edit it) => it.take_over(missed))

  loop {
    next = await engine.next_errand()
    is_waking = speakers.status is :starting and context.state is not :running
    engine.receive(await kept.run((edit it) => next.run(edit it.studio, is_heard: not is_waking)))
  }
}

fn take_missed() -> List<Errand> {
  :catching_up(missed) = edit @stage else panic("the studio has been copied")
  missed.take()
}
