// Runs the machine, and keeps a snapshot of it for the views.
import ../machine/controls { Controls }
import ../machine/machine { Machine }
import ../machine/snapshot { Snapshot }
import ../rules/tape { sample_rate }

// The riff has been playing for this many samples when the page opens, so the tape isn't bare.
const head_start = 136_000

pub var seen = Snapshot.blank()

task run_machine {
  var machine = Machine(Controls { is_riffing: true })
  machine.run_unheard(head_start)
  var last_frame = await Window.next_frame()
  loop {
    @seen = Snapshot.of(machine)
    now = await Window.next_frame()

    // A hidden tab gets no frames, so a long gap counts as a short one.
    machine.run_unheard(
      (min(now - last_frame, 250.0) * F64(sample_rate) / 1000.0).round().to_int_clamped()
    )
    last_frame = now
  }
}
