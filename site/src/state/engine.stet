// Runs the machine, passes it the player's commands, and keeps a snapshot of it for the views.
import browser
import sound
import ../machine/controls { Controls }
import ../machine/machine { Command, Machine }
import ../machine/snapshot { Snapshot }
import ../rules/lap { Lap }
import ../rules/level { Level }
import ../rules/tape { sample_rate }
import ./speakers

// The riff has been playing for this many samples when the page opens, so the tape isn't bare.
const head_start = 136_000

const opening_controls = Controls { is_riffing: true }

pub var controls = opening_controls
pub var seen = Snapshot.blank(opening_controls)

// What has built up for the machine since its last reply. `elapsed` is time, in samples.
data Errand { commands: List<Command> = [], elapsed: Int = 0, wants_loop: Bool = false }

data Reply { seen: Snapshot, lap: Lap? }

var errand = Errand {}
var copied_loop: List<Level>? = none

pub fn send(command: Command) { @errand.commands.push(command) }

pub fn adjust(change: fn(edit Controls)) {
  claim before send(command) { command is :adjust(_) }

  var changed = @controls
  change(edit changed)
  @controls = changed
  send(:adjust(@controls))
}

// Waits for one lap of the tape.
pub fn copy_loop() -> List<Level> {
  @errand.wants_loop = true
  await until @copied_loop is not none
  @copied_loop.take() else panic("it has just arrived")
}

task count_frames {
  var last = samples_at(await Window.next_frame())
  loop {
    now = samples_at(await Window.next_frame())

    // A hidden tab gets no frames, so a long gap counts as a short one.
    @errand.elapsed = min(@errand.elapsed + now - last, sample_rate / 4)
    last = now
  }
}

fn samples_at(milliseconds: F64) -> Int {
  (milliseconds * F64(sample_rate) / 1000.0).to_int_clamped()
}

// The tape turns in silence until there can be sound, and goes on so if there can't.
task run_machine {
  var machine = Machine(@controls)
  machine.run_unheard(head_start)
  loop {
    next = await next_errand()
    machine.run_unheard(next.elapsed)
    receive(run_errand(edit machine, next))
    if speakers.status is :awake and speakers.context is some(context) {
      await play_aloud(machine, context)
      speakers.give_up()
    }
  }
}

// Carries on with a copy of the machine on the audio thread. It returns only if that can't start.
fn play_aloud(machine: Machine, context: AudioContext) {
  var (node, kept) = await sound.keep(context, () => machine, Machine.fill, channels: 2) else return
  node.connect(context.destination)
  loop {
    next = await next_errand()
    receive(await kept.run((edit it) => run_errand(edit it, next, is_heard: true)))
  }
}

// A command doesn't wait for a frame, since that would make notes late.
fn next_errand() -> Errand {
  await until @errand != (Errand {})
  replace(edit @errand, Errand {})
}

fn run_errand(edit machine: Machine, next: Errand, is_heard: Bool = false) -> Reply {
  for command in next.commands { machine.obey(command) }

  // In silence, the machine wouldn't otherwise run until the next frame.
  if not is_heard { machine.finish_edits() }
  Reply {
    seen: Snapshot.of(machine),
    lap: if next.wants_loop { lap_to_save(machine) } else { none },
  }
}

// It has every edit that was asked for before it. Only a copy can be hurried without a click.
fn lap_to_save(machine: Machine) -> Lap {
  if not machine.is_editing() {
    return Lap.of(machine.tape, is_recording: not machine.recorder.is_faded_out())
  }

  var ahead = copy machine
  ahead.finish_edits()
  lap_to_save(ahead)
}

fn receive(reply: Reply) {
  @seen = reply.seen
  if reply.lap is some(lap) { @copied_loop = lap.dipped() }
}
