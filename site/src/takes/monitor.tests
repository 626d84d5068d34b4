import ../machine/controls { Controls }
import ../machine/listening { biggest_step }
import ../machine/machine { Command }
import ../machine/playing { low_note }
import ../rules/tape { Stretch }
import ./audio { Audio }
import ./performing { adjust, droning, frames_of, hear, make_take, run_for, tap, unfaded }
import ./studio { Request, Studio }

// Take 1 is of the drone, and lasts 17 seconds.
fn with_long_take() -> Studio {
  var studio = droning()
  _ = hear(edit studio, 15s)
  _ = make_take(edit studio, 5s)
  studio
}

fn with_short_takes() -> Studio {
  var studio = droning()
  for time in [10ms, 20ms] {
    studio.obey(:fall_asleep)
    _ = make_take(edit studio, time)
  }

  studio
}

fn is_listening(studio: Studio) -> Bool { studio.monitor.chosen() is not none }

test "Listen plays a take's own samples at the Volume that's set, while the tape and riff wait" {
  set_time_limit(2m)
  share = each(1, 2)
  var studio = with_long_take()
  adjust(edit studio, (edit it) => {
    it = Controls { ..it, is_recording: true, is_riffing: true, sustain: 0, volume: 100 / share }
  })

  var unbroken = copy studio
  studio.obey(:listen(1))
  _ = run_for(edit studio, 128)
  waiting = copy studio.machine
  expect hear(edit studio, 17s) == frames_of(studio.shelf.takes[0])
    .map(it => Frame { left: it.left / share, right: it.right / share })
  expect not is_listening(studio) and studio.machine.controls == waiting.controls
  expect studio.machine.tape.at == waiting.tape.at
  expect studio.machine.tape.samples == waiting.tape.samples

  // It runs on just as if there had been no break, once Volume has arrived in both.
  _ = run_for(edit unbroken, 128)
  expect hear(edit studio, 3s)[8000..] == hear(edit unbroken, 3s)[8000..]
  expect studio.machine.tape.samples == unbroken.machine.tape.samples
}

test "a note ends listening and is recorded, and the next take begins with it" {
  var studio = with_long_take()
  adjust(edit studio, (edit it) => it.is_recording = true)
  studio.obey(:play(:fresh_tape))
  studio.obey(:listen(1))
  _ = hear(edit studio, 3s)
  tap(edit studio)
  var heard = hear(edit studio, 1s)
  expect studio.machine.tape.samples.any(sample => sample.level > 5000)
  heard.extend(make_take(edit studio, 4s))

  frames = frames_of(studio.shelf.takes[1])
  expect 224_000 - 320 <= frames.size <= 224_000
  expect unfaded(frames) == unfaded(heard[heard.size - frames.size..])
  expect frames[0].peak() == 0 and frames[..640].any(it => it.peak() > 5000)
}

test "a take that ends listening has nothing that Listen played" {
  var studio = with_short_takes()
  studio.obey(:play(:fresh_tape))
  studio.obey(:listen(1))
  expect hear(edit studio, 100ms).any(it => it.peak() > 1000)
  _ = make_take(edit studio, 1s)
  expect studio.notice is some(:nothing_heard) and not is_listening(studio)
}

test "only Volume, letting go, and what's done to other takes leave a take playing" {
  var studio = with_short_takes()
  adjust(edit studio, (edit it) => it.hand = :pushing)
  controls = copy studio.machine.controls
  harmless: List<Request> = [
    :play(:adjust(Controls { ..controls, volume: 5 })),
    :play(:adjust(Controls { ..controls, hand: :off })),
    :play(:release(low_note)),
    :save(1),
    :discard(2),
    :undo_discard,
    :fall_asleep,
  ]
  ending: List<Request> = [
    :play(:adjust(Controls { ..controls, darkening: 5 })),
    :play(:adjust(Controls { ..controls, hand: :holding })),
    :play(:press(low_note)),
    :play(:flip),
    :play(:undo),
    :press_take,
    :stop_listening,
    :discard(1),
  ]
  studio.obey(:listen(1))
  _ = run_for(edit studio, each(0, 1000))
  for i, request in harmless + ending {
    var tried = copy studio
    tried.obey(request)
    expect is_listening(tried) == (i < harmless.size)
  }
}

test "Listen does nothing while a take is running or ringing out" {
  var studio = with_short_takes()
  for _ in 0..2 {
    studio.obey(:press_take)
    studio.obey(:listen(1))
    expect not is_listening(studio)
  }
}

test "another take replaces the first within 10 ms, from its start" {
  var studio = with_short_takes()
  adjust(edit studio, (edit it) => it.volume = 100)
  studio.obey(:listen(1))
  _ = hear(edit studio, 500ms)
  studio.obey(:listen(2))
  expect hear(edit studio, 100ms)[128..] == frames_of(studio.shelf.takes[1])[..3072]
}

test "the instrument comes back silent if Volume was turned right down meanwhile" {
  var studio = with_short_takes()
  studio.obey(:listen(1))
  _ = hear(edit studio, 100ms)
  adjust(edit studio, (edit it) => it.volume = 0)
  _ = hear(edit studio, 10ms)
  studio.obey(:stop_listening)
  expect hear(edit studio, 100ms).all(it => it.peak() == 0)
}

test "an edit that comes just before Listen isn't left waiting" {
  var studio = with_short_takes()
  if each(true, false) { studio.obey(:listen(2)) }
  _ = hear(edit studio, 100ms)
  studio.obey(:play(each(Command.fresh_tape, :cut(Stretch { near: 5000, far: 9000 }))))
  studio.obey(:listen(1))
  _ = hear(edit studio, 10ms)
  expect not studio.machine.is_editing() and studio.monitor.source is :replay(_)
}

test "starting, replacing, turning down, stopping and running out leave no click in the drone" {
  var studio = with_short_takes()
  adjust(edit studio, (edit it) => it.volume = 100)
  var heard = run_for(edit studio, each(1, 60, 130, 200))
  quiet = Request.play(:adjust(Controls { ..studio.machine.controls, volume: 0 }))
  loud = Request.play(:adjust(studio.machine.controls))
  for request in [Request.listen(1), :listen(2), quiet, loud, :stop_listening, :listen(1)] {
    studio.obey(request)
    heard.extend(run_for(edit studio, 1000))
  }

  heard.extend(hear(edit studio, 2100ms))

  // The drone itself steps by up to 360, and peaks at 8551. So a fade of 128 samples adds at most
  // 67 to a step, and a take's own fade in adds 54.
  expect biggest_step(heard.map(it => F64(it.left))) <= 481.0 and not is_listening(studio)
}

type Percent = Int where 0 <= it <= 100
type Gap = Int where 0 <= it <= 400
type Change = listen | stop | volume(Percent) | edit_for(Gap) | play_out

// The instrument and the take are steady and opposite, so every step is the monitor's own doing.
test "no change clicks, however soon it follows another" (changes: [(Change, Gap); 8]) {
  set_time_limit(5m)
  var steady = Audio()
  for _ in 0..66_000 { steady.push(Frame { left: -12_800, right: 0 }) }
  kept = Take(1, steady)

  var monitor = Monitor(), volume = 100, editing = 0, last = 12_800
  for (change, gap) in changes {
    match change {
      :listen => monitor.listen(kept)
      :stop => monitor.stop()
      :volume(percent) => volume = percent
      :edit_for(samples) => editing = samples
      :play_out => {}
    }

    for _ in 0..gap + if change is :play_out { 65_900 } else { 0 } {
      editing -= 1
      monitor.switch_if_faded(volume, is_editing: editing > 0)
      frame = monitor.replay(volume) else monitor.pass(Frame { left: 12_800, right: 0 })

      // The monitor's fade moves by 100 a sample, and the take's own by 80.
      expect (frame.left - last).abs() <= 180
      last = frame.left
    }
  }
}
