import ../machine/controls { Controls }
import ../machine/listening { peak }
import ../machine/playing { between_blades }
import ../rules/tape { Stretch }
import ./performing { adjust, droning, frames_of, hear, make_take, numbers_on, tap, unfaded }

// Whether each speaker peaks within 0.01 of its level, in the tenth of a second from `ms`.
fn peaks_at(frames: [Frame], ms: Int, left: F64, right: F64) -> Bool {
  part = frames[ms * 32..(ms + 100) * 32]
  (peak(part.map(it => F64(it.left))) / 32_768.0 - left).abs() < 0.01
    and (peak(part.map(it => F64(it.right))) / 32_768.0 - right).abs() < 0.01
}

test "a note after a long silence is a quarter second into its take, with its echoes in stereo" {
  var studio = Studio(Machine(Controls { wobble: 0, feedback: 0, sustain: 0 }))
  _ = hear(edit studio, 12s)
  studio.obey(:press_take)
  _ = hear(edit studio, 2s)
  tap(edit studio)
  _ = hear(edit studio, 3s)
  studio.obey(:press_take)
  _ = hear(edit studio, 2s)

  frames = frames_of(studio.shelf.takes[0])
  expect frames.find_where(it => not it.is_silent()) == 8000 and (frames.size - 168_000).abs() < 32
  expect peaks_at(frames, 250, 0.22, 0.22) and peaks_at(frames, 550, 0.15, 0.08)
  expect peaks_at(frames, 1000, 0.05, 0.13) and peaks_at(frames, 1450, 0.09, 0.07)
}

test "a take of the drone is the speakers' own from 10 seconds early, and a third press is ignored" {
  var studio = droning()
  var heard = hear(edit studio, 15s)[160_000..].list()
  for time in [5s, 1s, 1s] {
    expect numbers_on(studio) == []
    studio.obey(:press_take)
    heard.extend(hear(edit studio, time))
  }

  frames = frames_of(studio.shelf.takes[0])
  expect frames.size == 544_000 and unfaded(frames) == unfaded(heard)
  expect heard[512_000..512_050].any(it => it.left.abs() > 1000)
  for i in 511_950..512_050 { expect (frames[i].left - heard[i].left / 2).abs() <= 8 }
  expect heard[543_900..].any(it => it.peak() > 1000)
  expect frames.last() == Frame { left: 0, right: 0 } and studio.catcher.running is none
}

fn dub(edit studio: Studio) -> List<Frame> {
  var heard = List<Frame>()
  moves: List<Command> = [
    :adjust(Controls { ..studio.machine.controls, hand: :holding }),
    :turn_reel(-20_000.0),
    :adjust(Controls { ..studio.machine.controls, speed: 200 }),
    :adjust(Controls { ..studio.machine.controls, speed: 200, is_running: false }),
    :adjust(Controls { ..studio.machine.controls, speed: 200 }),
    :cut(Stretch { near: 5000, far: 43_400 }),
    :flip,
    :splice_back,
    :fresh_tape,
    :undo,
  ]
  for move in moves {
    studio.obey(:play(move))
    heard.extend(hear(edit studio, 400ms))
  }

  adjust(edit studio, (edit it) => it.head(:one).distance = 30_000)
  adjust(edit studio, (edit it) => it.head(:two).is_on = false)
  heard + hear(edit studio, 1s)
}

test "nothing done to the tape interrupts a take, and a take changes neither sound nor tape" {
  var plain = Studio(Machine(Controls { wobble: 0, is_riffing: true }))
  opening = hear(edit plain, 3s)
  var studio = copy plain
  studio.obey(:press_take)
  var heard = dub(edit studio)
  studio.obey(:press_take)
  heard.extend(hear(edit studio, 2s))

  expect unfaded(frames_of(studio.shelf.takes[0])) == unfaded(opening + heard)
  expect heard == dub(edit plain) + hear(edit plain, 2s)
  expect studio.machine.tape.samples == plain.machine.tape.samples
}

test "a take runs on through a flip in place, and another ends listening to it" {
  set_time_limit(2m)
  stretch = each(between_blades, Stretch { near: 3200, far: 28_800 })
  var studio = droning()
  studio.obey(:fall_asleep)
  studio.obey(:press_take)
  var heard = hear(edit studio, 1s)
  studio.obey(:play(:flip_in_place(stretch)))
  heard.extend(hear(edit studio, 2s))
  studio.obey(:press_take)
  heard.extend(hear(edit studio, 2s))
  expect unfaded(frames_of(studio.shelf.takes[0])) == unfaded(heard)

  studio.obey(:listen(1))
  _ = hear(edit studio, 500ms)
  before = copy studio.machine.tape
  studio.obey(:play(:flip_in_place(stretch)))
  expect studio.monitor.chosen() is none
  _ = hear(edit studio, 10ms)

  // The tape has run on by now, so this looks at the middle of the stretch.
  middle = (stretch.near + stretch.far) / 2
  expect before.grain(middle, middle + 320) is some(:forward)
  expect studio.machine.tape.grain(middle, middle + 320) is some(:backward)
}

test "a full shelf refuses a take, and a discarded one comes back in its place" {
  var studio = droning()
  for _ in 0..3 { _ = make_take(edit studio, 100ms) }
  studio.obey(:press_take)
  expect studio.catcher.running is none and studio.notice is some(:shelf_full)

  second = frames_of(studio.shelf.takes[1])
  for _ in 0..2 { studio.obey(:discard(2)) }
  expect numbers_on(studio) == [1, 3] and studio.notice is none
  for _ in 0..2 { studio.obey(:undo_discard) }
  expect numbers_on(studio) == [1, 2, 3] and frames_of(studio.shelf.takes[1]) == second

  studio.obey(:discard(each(2, 3)))
  _ = make_take(edit studio, 100ms)
  studio.obey(:undo_discard)
  expect numbers_on(studio).size == 3 and numbers_on(studio)[2] == 4
}

test "a take that's discarded while another runs can come back after that's kept" {
  var studio = droning()
  for _ in 0..2 { _ = make_take(edit studio, 100ms) }
  requests: List<Request> = [:press_take, :discard(1), :press_take]
  for request in requests { studio.obey(request) }
  _ = hear(edit studio, 2s)
  studio.obey(:undo_discard)
  expect numbers_on(studio) == [1, 2, 3]
}

test "a take that's all silence isn't kept, and uses no number" {
  var studio = Studio(Machine(Controls { wobble: 0 }))
  _ = hear(edit studio, 12s)
  _ = make_take(edit studio, 1s)
  expect numbers_on(studio) == [] and studio.notice is some(:nothing_heard)
  tap(edit studio)
  _ = make_take(edit studio, 1s)
  expect numbers_on(studio) == [1] and studio.notice is none
}

test "sleep doesn't interrupt a take, but none starts before the sound came back" {
  var studio = droning()
  studio.obey(:press_take)
  studio.obey(:fall_asleep)
  _ = hear(edit studio, 1s)
  studio.obey(:press_take)
  _ = hear(edit studio, 2s)
  _ = make_take(edit studio, 1s)
  expect studio.shelf.takes.map(it => it.length()) == [249_600, 192_000]
}

fn frames_in(file: [u8]) -> List<Frame> {
  levels = file[44..].chunks(2).list().filter_map(pair => pair.le16(0)).map(it => Int(i16.wrap(it)))
  List.filled_by(levels.size / 2, i => Frame { left: levels[i * 2], right: levels[i * 2 + 1] })
}

test "saves that overlap each other, a discard and a running take give whole files, unheard" {
  var plain = droning()
  for time in [200ms, 333ms] { _ = make_take(edit plain, time) }
  var studio = copy plain
  requests: List<Request> = [:save(2), :save(1), :save(2), :save(7), :discard(1), :press_take]
  for request in requests { studio.obey(request) }

  var files = Map<Int, List<u8>>(), finished = List<Int>()
  while studio.next_part() is some(part) {
    files.get_or_insert(part.number, []).extend(part.bytes)
    if part.is_last { finished.push(part.number) }
    expect hear(edit studio, 4ms) == hear(edit plain, 4ms)
  }

  expect finished == [2, 1] and numbers_on(studio) == [2]
  for kept in plain.shelf.takes { expect frames_in(files[kept.number]) == frames_of(kept) }
}
