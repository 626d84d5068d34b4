// The page's end of the studio. It queues the player's requests, and keeps the latest reply for the
// views. timing.stet counts the time, and handover.stet runs the studio.
import ../machine/controls { Controls }
import ../machine/machine { Command }
import ../machine/snapshot { Snapshot }
import ../rules/level { Level }
import ../takes/errand { Errand, Reply }
import ../takes/overview { Overview }
import ../takes/studio { Request }
import ./downloads

const opening_controls = Controls { is_riffing: true }

pub var controls = opening_controls
pub var seen = Snapshot.blank(opening_controls)
pub var overview = Overview {}

var pending = Errand {}
var copied_loop: List<Level>? = none

pub fn send(command: Command) { @pending.requests.push(:play(command)) }

// The machine's commands can't get round `send` this way.
pub fn ask(request: Request) {
  proved require request is not :play(_)

  @pending.requests.push(request)
}

pub fn adjust(change: fn(edit Controls)) {
  claim before send(command) { command is :adjust(_) }

  var changed = @controls
  change(edit changed)
  @controls = changed
  send(:adjust(@controls))
}

// Waits for one lap of the tape.
pub fn copy_loop() -> List<Level> {
  @pending.wants_loop = true
  await until @copied_loop is not none
  @copied_loop.take() else panic("it has just arrived")
}

pub fn has_requests() -> Bool { not @pending.requests.is_empty() }

// Adds to the next errand's time, which is cut to `longest` in all. Both are in samples.
pub fn add_time(samples: Int, longest: Int) {
  @pending.elapsed = min(@pending.elapsed + samples, longest)
}

// A command doesn't wait for a frame, since that would make notes late.
pub fn next_errand() -> Errand {
  await until @pending != (Errand {})
  replace(edit @pending, Errand {})
}

pub fn receive(reply: Reply) {
  @seen = reply.seen
  @overview = reply.overview
  if reply.lap is some(lap) { @copied_loop = lap.dipped() }
  if reply.part is some(part) { downloads.receive(part) }

  // A save doesn't wait for frames, of which a hidden tab gets none.
  if not @overview.saving.is_empty() { @pending.wants_part = true }
}
