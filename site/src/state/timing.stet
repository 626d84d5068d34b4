// Counts the time that goes by, which is what turns the tape while there's no sound.
import browser
import ../rules/tape { sample_rate }
import ./engine
import ./speakers

// How far time has been counted, in samples.
var counted: Int? = none

task count_frames {
  loop { count_up_to(await Window.next_frame()) }
}

// Starting the sound holds up the page's frames, so a key or a pointer then brings its own time.
task count_events {
  run while speakers.card is :real and speakers.status is :asleep | :starting

  document.on_keydown(event => count_event(event), capture: true)
  document.on_keyup(event => count_event(event), capture: true)
  document.on_pointerdown(event => count_event(event), capture: true)
  document.on_pointerup(event => count_event(event), capture: true)
  await until speakers.status is :missing
}

// Stet passes a key on to the page by a copy of its event, which has a later time.
fn count_event(event: Event) {
  if event.is_trusted { count_up_to(event.time_stamp) }
}

fn count_up_to(milliseconds: F64) {
  now = samples_at(milliseconds)
  last = @counted else now

  // An errand's time comes before its requests, so any time after those is left for the next.
  if now < last or engine.has_requests() { return }

  // A hidden tab gets no frames, so a long gap counts as a short one.
  longest = if speakers.status is :starting { 2 * sample_rate } else { sample_rate / 4 }
  engine.add_time(now - last, longest)
  @counted = now
}

fn samples_at(milliseconds: F64) -> Int {
  (milliseconds * F64(sample_rate) / 1000.0).to_int_clamped()
}
