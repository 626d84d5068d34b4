// Runs the studio, passes it the player's requests, and keeps a snapshot of it for the views.
import browser
import sound
import ../machine/controls { Controls }
import ../machine/machine { Command, Machine }
import ../machine/snapshot { Snapshot }
import ../rules/lap { Lap }
import ../rules/level { Level }
import ../rules/tape { sample_rate }
import ../takes/overview { Overview }
import ../takes/saving { Part }
import ../takes/studio { Request, Studio }
import ./downloads
import ./speakers

// The riff has been playing for this many samples when the page opens, so the tape isn't bare.
const head_start = 136_000

const opening_controls = Controls { is_riffing: true }

pub var controls = opening_controls
pub var seen = Snapshot.blank(opening_controls)
pub var overview = Overview {}

// What has built up for the studio since its last reply. `elapsed` is time, in samples.
data Errand {
  requests: List<Request> = [],
  elapsed: Int = 0,
  wants_loop: Bool = false,
  wants_part: Bool = false,
}

data Reply { seen: Snapshot, overview: Overview, lap: Lap?, part: Part? }

var errand = Errand {}
var copied_loop: List<Level>? = none

// How far time has been counted, in samples.
var counted: Int? = none

// The studio runs on the page until a copy on the audio thread has caught up with it. `missed` has
// the errands that have been run since it was copied, and that the copy has yet to run.
var is_on_page = true
var missed: List<Errand>? = none

pub fn send(command: Command) { @errand.requests.push(:play(command)) }

// The machine's commands can't get round `send` this way.
pub fn ask(request: Request) {
  proved require request is not :play(_)

  @errand.requests.push(request)
}

pub fn adjust(change: fn(edit Controls)) {
  claim before send(command) { command is :adjust(_) }

  var changed = @controls
  change(edit changed)
  @controls = changed
  send(:adjust(@controls))
}

// Waits for one lap of the tape.
pub fn copy_loop() -> List<Level> {
  @errand.wants_loop = true
  await until @copied_loop is not none
  @copied_loop.take() else panic("it has just arrived")
}

task count_frames {
  loop { count_up_to(await Window.next_frame()) }
}

// Starting the sound holds up the page's frames, so a key or a pointer then brings its own time.
task count_events {
  run while speakers.card is :real and speakers.status is :asleep | :starting

  document.on_keydown(event => count_event(event), capture: true)
  document.on_keyup(event => count_event(event), capture: true)
  document.on_pointerdown(event => count_event(event), capture: true)
  document.on_pointerup(event => count_event(event), capture: true)
  await until speakers.status is :missing
}

// Stet passes a key on to the page by a copy of its event, which has a later time.
fn count_event(event: Event) {
  if event.is_trusted { count_up_to(event.time_stamp) }
}

fn count_up_to(milliseconds: F64) {
  now = samples_at(milliseconds)
  last = @counted else now

  // An errand's time comes before its requests, so any time after those is left for the next.
  if now < last or not @errand.requests.is_empty() { return }

  // A hidden tab gets no frames, so a long gap counts as a short one.
  longest = if speakers.status is :starting { 2 * sample_rate } else { sample_rate / 4 }
  @errand.elapsed = min(@errand.elapsed + now - last, longest)
  @counted = now
}

fn samples_at(milliseconds: F64) -> Int {
  (milliseconds * F64(sample_rate) / 1000.0).to_int_clamped()
}

// The tape turns in silence until there can be sound, and goes on so if there can't.
task run_on_page {
  run while @is_on_page

  var studio = Studio(Machine(@controls))
  studio.run_unheard(head_start)
  loop {
    next = await next_errand()
    is_heard = speakers.card is :simulated and speakers.status is :awake
    if is_heard { studio.run(next.elapsed) } else { studio.run_unheard(next.elapsed) }
    receive(run_errand(edit studio, next, is_heard: is_heard))
    if edit @missed is some(errands) {
      errands.push(next)
    } else if speakers.status is :starting and speakers.context is some(context) {
      @missed = []
      play_aloud(studio, context)
    }
  }
}

fn take_missed() -> List<Errand> {
  edit errands = @missed else panic("the studio has been copied")
  errands.take()
}

// The browser may run a node before it's connected, when a take would catch what nobody heard.
data Output { studio: Studio, is_connected: Bool = false }

// This is the very last step, whose block goes to the browser.
fn Output.fill(edit self, edit block: [F32]) {
  claim every sample in block { sample.abs() <= 0.5 }

  block.fill(0.0)
  if @is_connected { @studio.fill(edit block) }
}

fn Output.catch_up(edit self, errands: [Errand]) {
  for next in errands {
    @studio.run_unheard(next.elapsed)
    for request in next.requests { @studio.obey(request) }
    @studio.finish_edits()
  }
}

// Catching up is many times quicker than playing, so little is left after this many rounds.
const most_rounds = 3

// Carries on with a copy of the studio on the audio thread. It ends only if that can't start.
// The studio isn't passed through a var, which would make every change to its tape slower.
action play_aloud(studio: Studio, context: AudioContext) {
  skip if running

  var (node, kept) = await sound.keep(
    context,
    () => Output { studio },
    Output.fill,
    channels: 2,
  ) else {
    @missed = none
    return speakers.give_up()
  }

  node.connect(context.destination)
  var errands = take_missed()
  for _ in 0..most_rounds {
    if errands.sum(next => next.elapsed) < sample_rate / 10 { break }
    await kept.run((edit it) => it.catch_up(errands))
    errands = take_missed()
  }

  @is_on_page = false
  speakers.note_connected(context)
  await kept.run((edit it) => {
    it.catch_up(errands)
    it.is_connected = true
  })

  loop {
    next = await next_errand()
    is_waking = speakers.status is :starting and context.state is not :running
    receive(await kept.run((edit it) => {
      if is_waking { it.studio.run_unheard(next.elapsed) }
      run_errand(edit it.studio, next, is_heard: not is_waking)
    }))
  }
}

// A command doesn't wait for a frame, since that would make notes late.
fn next_errand() -> Errand {
  await until @errand != (Errand {})
  replace(edit @errand, Errand {})
}

fn run_errand(edit studio: Studio, next: Errand, is_heard: Bool = false) -> Reply {
  for request in next.requests { studio.obey(request) }

  // In silence, the machine wouldn't otherwise run until the next frame.
  if not is_heard { studio.finish_edits() }
  var snapshot = Snapshot.of(studio.machine)
  if studio.monitor.source is :replay(_) { snapshot.stand_by() }
  part = studio.next_part()
  Reply {
    seen: snapshot,
    overview: Overview.of(studio),
    lap: if next.wants_loop { lap_to_save(studio.machine) } else { none },
    part,
  }
}

// It has every edit that was asked for before it. Only a copy can be hurried without a click.
fn lap_to_save(machine: Machine) -> Lap {
  if not machine.is_editing() {
    return Lap.of(machine.tape, is_recording: not machine.recorder.is_faded_out())
  }

  var ahead = copy machine
  ahead.finish_edits()
  lap_to_save(ahead)
}

fn receive(reply: Reply) {
  @seen = reply.seen
  @overview = reply.overview
  if reply.lap is some(lap) { @copied_loop = lap.dipped() }
  if reply.part is some(part) { downloads.receive(part) }

  // A save doesn't wait for frames, of which a hidden tab gets none.
  if not @overview.saving.is_empty() { @errand.wants_part = true }
}
