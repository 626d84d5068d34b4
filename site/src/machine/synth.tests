import ./listening { hertz, peak, samples_in }

fn hear(edit synth: Synth, time: Duration) -> List<F64> {
  List.filled_by(samples_in(time), _ => synth.next())
}

test "the bass plays A two octaves below 440 Hz" {
  var synth = Synth()
  synth.press(Note { voice: :bass, pitch: 69 })
  expect hertz(hear(edit synth, 1s)).is_near(110.0, 1.0)
}

test "the quickest tap is heard, and then ends" {
  note = Note { voice: Voice.all[each(0..5)], pitch: 64 }
  var synth = Synth()
  synth.press(note)
  synth.release(note)
  expect peak(hear(edit synth, 2500ms)) > 4000.0
  expect peak(hear(edit synth, 10ms)) == 0.0
}

test "a held note outlasts a long run of taps" {
  held = Note { voice: :melodica, pitch: 48 }
  var synth = Synth()
  synth.press(held)
  for pitch in 60..90 {
    synth.press(Note { voice: :bell, pitch })
    synth.release(Note { voice: :bell, pitch })
  }

  expect synth.tones.size == most_tones
  expect synth.tones.filter(tone => tone.is_held).map(tone => tone.note) == [held]
}
