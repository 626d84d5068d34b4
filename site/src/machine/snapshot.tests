import ./synth { Note, Voice }

test "a note leaves a mark, and its echo leaves an older and smaller one behind it" {
  var played = Machine(Controls { wobble: 0 })
  played.obey(:press(Note { voice: :skank, pitch: 65 }))
  played.obey(:release(Note { voice: :skank, pitch: 65 }))
  played.run_unheard(16_000)

  // The echo is 0.3 seconds later, which is 30 marks.
  seen = Snapshot.of(played)
  expect seen.marks[1].ink == Ink { note: 65, age: 0 }
  expect seen.marks[31].ink == Ink { note: 65, age: 1 }
  expect seen.marks[1].peak > seen.marks[31].peak > seen.marks[28].peak
  expect seen.marks[51..].all(mark => mark.peak == 0)
  expect seen.marks.all(mark => mark.grain is some(:forward))
  expect seen.distance_of(1) == 15_520
}

test "a held note gets its color back after another key is tapped" {
  var played = Machine(Controls { wobble: 0, feedback: 0 })
  for pitch in [60, 65] { played.obey(:press(Note { voice: :melodica, pitch })) }
  played.obey(:release(Note { voice: :melodica, pitch: 65 }))
  played.run_unheard(96_000)
  expect Snapshot.of(played).marks[290].ink.note == 60
}

test "a new mark has the color of a note that's sounding" (notes: [(Voice, Bool); 4]) {
  set_time_limit(5m)
  var played = Machine(Controls { wobble: 0, feedback: 0 }), sounding = List<Int>()
  for i, (voice, is_held) in notes {
    note = Note { voice, pitch: 60 + i }
    played.obey(:press(note))
    if not is_held { played.obey(:release(note)) }

    // After half a second, only a bell rings on from a tap.
    if is_held or voice is :bell { sounding.push(note.pitch) }
    played.run_unheard(16_000)
    marks = Snapshot.of(played).marks[50 * i..50 * (i + 1)].list()
    expect marks[..5].any(mark => mark.ink.note == note.pitch)
    expect sounding.is_empty() or sounding.has(marks[49].ink.note)
  }
}
