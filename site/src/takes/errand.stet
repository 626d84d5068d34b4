// What the page sends to the studio, and what it gets back.
import ../machine/machine { Machine }
import ../machine/snapshot { Snapshot }
import ../rules/lap { Lap }
import ./overview { Overview }
import ./saving { Part }
import ./studio { Request, Studio }

// What has built up for the studio since its last reply. `elapsed` is the time that came before the
// requests, in samples.
pub data Errand {
  requests: List<Request> = [],
  elapsed: Int = 0,
  wants_loop: Bool = false,
  wants_part: Bool = false,
}

pub data Reply { seen: Snapshot, overview: Overview, lap: Lap?, part: Part? }

// A studio that's heard is kept running by its speakers, so it needs only the requests.
pub fn Errand.run(self, edit studio: Studio, is_heard: Bool = false) -> Reply {
  if is_heard { @give_requests(edit studio) } else { @run_in_silence(edit studio) }
  @reply_from(edit studio)
}

// Nothing else runs a silent studio, so an edit that waits would otherwise wait for a whole frame.
pub fn Errand.run_in_silence(self, edit studio: Studio) {
  studio.run_unheard(@elapsed)
  @give_requests(edit studio)
  studio.finish_edits()
}

fn Errand.give_requests(self, edit studio: Studio) {
  for request in @requests { studio.obey(request) }
}

fn Errand.reply_from(self, edit studio: Studio) -> Reply {
  var seen = Snapshot.of(studio.machine)
  if studio.monitor.source is :replay(_) { seen.stand_by() }
  part = studio.next_part()
  Reply {
    seen,
    overview: Overview.of(studio),
    lap: if @wants_loop { lap_to_save(studio.machine) } else { none },
    part,
  }
}

// It has every edit that was asked for before it. Only a copy can be hurried without a click.
fn lap_to_save(machine: Machine) -> Lap {
  if not machine.is_editing() {
    return Lap.of(machine.tape, is_recording: not machine.recorder.is_faded_out())
  }

  var ahead = copy machine
  ahead.finish_edits()
  lap_to_save(ahead)
}
