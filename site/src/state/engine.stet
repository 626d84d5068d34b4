// Runs the studio, passes it the player's requests, and keeps a snapshot of it for the views.
import browser
import sound
import ../machine/controls { Controls }
import ../machine/machine { Command, Machine }
import ../machine/snapshot { Snapshot }
import ../rules/level { Level }
import ../rules/tape { sample_rate }
import ../takes/errand { Errand, Reply }
import ../takes/output { Output }
import ../takes/overview { Overview }
import ../takes/studio { Request, Studio }
import ./downloads
import ./speakers

// The riff has been playing for this many samples when the page opens, so the tape isn't bare.
const head_start = 136_000

const opening_controls = Controls { is_riffing: true }

pub var controls = opening_controls
pub var seen = Snapshot.blank(opening_controls)
pub var overview = Overview {}

var pending = Errand {}
var copied_loop: List<Level>? = none

// How far time has been counted, in samples.
var counted: Int? = none

// The studio runs on the page until a copy on the audio thread has caught up with it. `missed` has
// the errands that have been run since it was copied, and that the copy has yet to run.
var is_on_page = true
var missed: List<Errand>? = none

pub fn send(command: Command) { @pending.requests.push(:play(command)) }

// The machine's commands can't get round `send` this way.
pub fn ask(request: Request) {
  proved require request is not :play(_)

  @pending.requests.push(request)
}

pub fn adjust(change: fn(edit Controls)) {
  claim before send(command) { command is :adjust(_) }

  var changed = @controls
  change(edit changed)
  @controls = changed
  send(:adjust(@controls))
}

// Waits for one lap of the tape.
pub fn copy_loop() -> List<Level> {
  @pending.wants_loop = true
  await until @copied_loop is not none
  @copied_loop.take() else panic("it has just arrived")
}

task count_frames {
  loop { count_up_to(await Window.next_frame()) }
}

// Starting the sound holds up the page's frames, so a key or a pointer then brings its own time.
task count_events {
  run while speakers.card is :real and speakers.status is :asleep | :starting

  document.on_keydown(event => count_event(event), capture: true)
  document.on_keyup(event => count_event(event), capture: true)
  document.on_pointerdown(event => count_event(event), capture: true)
  document.on_pointerup(event => count_event(event), capture: true)
  await until speakers.status is :missing
}

// Stet passes a key on to the page by a copy of its event, which has a later time.
fn count_event(event: Event) {
  if event.is_trusted { count_up_to(event.time_stamp) }
}

fn count_up_to(milliseconds: F64) {
  now = samples_at(milliseconds)
  last = @counted else now

  // An errand's time comes before its requests, so any time after those is left for the next.
  if now < last or not @pending.requests.is_empty() { return }

  // A hidden tab gets no frames, so a long gap counts as a short one.
  longest = if speakers.status is :starting { 2 * sample_rate } else { sample_rate / 4 }
  @pending.elapsed = min(@pending.elapsed + now - last, longest)
  @counted = now
}

fn samples_at(milliseconds: F64) -> Int {
  (milliseconds * F64(sample_rate) / 1000.0).to_int_clamped()
}

// The tape turns in silence until there can be sound, and goes on so if there can't.
task run_on_page {
  run while @is_on_page

  var studio = Studio(Machine(@controls))
  studio.run_unheard(head_start)
  loop {
    next = await next_errand()
    is_heard = speakers.card is :simulated and speakers.status is :awake
    if is_heard { studio.run(next.elapsed) }
    receive(next.run(edit studio, is_heard: is_heard))
    if edit @missed is some(errands) {
      errands.push(next)
    } else if speakers.status is :starting and speakers.context is some(context) {
      @missed = []
      play_aloud(studio, context)
    }
  }
}

fn take_missed() -> List<Errand> {
  edit errands = @missed else panic("the studio has been copied")
  errands.take()
}

// Catching up is many times quicker than playing, so little is left after this many rounds.
const most_rounds = 3

// Carries on with a copy of the studio on the audio thread. It ends only if that can't start.
// The studio isn't passed through a var, which would make every change to its tape slower.
action play_aloud(studio: Studio, context: AudioContext) {
  skip if running

  var (node, kept) = await sound.keep(
    context,
    () => Output(studio),
    Output.fill,
    channels: 2,
  ) else {
    @missed = none
    return speakers.give_up()
  }

  node.connect(context.destination)
  var errands = take_missed()
  for _ in 0..most_rounds {
    if errands.sum(next => next.elapsed) < sample_rate / 10 { break }
    await kept.run((edit it) => it.catch_up(errands))
    errands = take_missed()
  }

  @is_on_page = false
  speakers.note_connected(context)
  await kept.run((edit it) => it.take_over(errands))

  loop {
    next = await next_errand()
    is_waking = speakers.status is :starting and context.state is not :running
    receive(await kept.run((edit it) => next.run(edit it.studio, is_heard: not is_waking)))
  }
}

// A command doesn't wait for a frame, since that would make notes late.
fn next_errand() -> Errand {
  await until @pending != (Errand {})
  replace(edit @pending, Errand {})
}

fn receive(reply: Reply) {
  @seen = reply.seen
  @overview = reply.overview
  if reply.lap is some(lap) { @copied_loop = lap.dipped() }
  if reply.part is some(part) { downloads.receive(part) }

  // A save doesn't wait for frames, of which a hidden tab gets none.
  if not @overview.saving.is_empty() { @pending.wants_part = true }
}
