// Runs the machine, passes it the player's commands, and keeps a snapshot of it for the views.
import browser
import sound
import ../machine/controls { Controls }
import ../machine/machine { Command, Machine }
import ../machine/snapshot { Snapshot }
import ../rules/tape { sample_rate }
import ./speakers

// The riff has been playing for this many samples when the page opens, so the tape isn't bare.
const head_start = 136_000

const opening_controls = Controls { is_riffing: true }

pub var controls = opening_controls
pub var seen = Snapshot.blank(opening_controls)

var waiting: List<Command> = []

// How many samples' worth of frames have gone by since the last snapshot.
var elapsed = 0

pub fn send(command: Command) { @waiting.push(command) }

pub fn adjust(change: fn(edit Controls)) {
  var changed = @controls
  change(edit changed)
  @controls = changed
  send(:adjust(@controls))
}

task count_frames {
  var last = samples_at(await Window.next_frame())
  loop {
    now = samples_at(await Window.next_frame())

    // A hidden tab gets no frames, so a long gap counts as a short one.
    @elapsed = min(@elapsed + now - last, sample_rate / 4)
    last = now
  }
}

fn samples_at(milliseconds: F64) -> Int {
  (milliseconds * F64(sample_rate) / 1000.0).to_int_clamped()
}

// The tape turns in silence until there can be sound, and goes on so if there can't.
task run_machine {
  var machine = Machine(@controls)
  machine.run_unheard(head_start)
  loop {
    (commands, samples) = await next_work()
    machine.run_unheard(samples)
    @seen = exchange(edit machine, commands)
    if speakers.status is :awake and speakers.context is some(context) {
      await play_aloud(machine, context)
      speakers.give_up()
    }
  }
}

// Carries on with a copy of the machine on the audio thread. It returns only if that can't start.
fn play_aloud(machine: Machine, context: AudioContext) {
  var (node, kept) = await sound.keep(context, () => machine, Machine.fill, channels: 2) else return
  node.connect(context.destination)
  loop {
    (commands, _) = await next_work()
    @seen = await kept.run((edit it) => exchange(edit it, commands))
  }
}

// A command doesn't wait for a frame, since that would make notes late.
fn next_work() -> (List<Command>, Int) {
  await until @elapsed > 0 or not @waiting.is_empty()
  (@waiting.take(), replace(edit @elapsed, 0))
}

fn exchange(edit machine: Machine, commands: [Command]) -> Snapshot {
  for command in commands { machine.obey(command) }
  Snapshot.of(machine)
}
