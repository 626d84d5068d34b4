# Hands on the Tape

A small keyboard wired to a loop of tape that you can see and handle. Each note leaves a colored
mark, which sounds as it passes three playback heads and comes round darker on every lap. The page
synthesizes all of its own sound.

    stet run --watch    # serves it at http://127.0.0.1:8080
    stet release        # writes the site to site/dist

It's written in Stet, whose pages are experimental, and it has been tried only in Chromium. Sound
needs https or a local address. Without it, the page says so and the tape runs in silence.

While the sound is starting, or waking after the browser put it to sleep, the page says so. The tape
runs in silence meanwhile, and takes each note and edit at its own time, to within 0.1 s.

## Playing it

- **Play** with the mouse, your fingers, or the letters from A to L and the row above them.
  All letters and digits here name a key's place on a US keyboard, whatever yours types there.
  They answer nowhere else, except that the number pad's digits work too.
- **Use both hands** on a touch screen. A tap on any button acts once, whatever other fingers hold,
  and they keep their hold, even through Help. A finger that scrolls, or strays over 15 pixels,
  presses nothing. Double taps are guarded as they are for one finger.
- **Slide a head** by dragging it, or with the arrow keys. 1, 2 and 3 mute the heads.
- **Thumb the reel.** Hold it to stop the tape, or wind it either way. `<` and `>` slow and hurry it.
- **Cut** (X) takes out what's between the two blue blades. **Flip** (C) turns it round. **Splice
  back** (V) returns it to its own join, and **Splice at blade** (B) puts it somewhere else. Flipped
  tape is blue, and splices are white. X, B and Z may use the blades as they were last drawn, so one
  that comes within about a frame of another edit falls where the blades were on the earlier loop.
- **Flip in place** (Z) turns the tape between the blades end for end, right where it lies. That's
  the quick way to a backward swell.
- Turn **Record** off to keep the loop from fading. **Save loop** downloads one lap as a WAV file,
  at the speed that's set.

## Handling the tape doesn't cost you your sound

- **Fresh tape and Throw away can be undone** for 30 seconds, or until the next cut, Fresh tape or
  Throw away. Undoing Fresh tape restores the loop, its marks, its splices and any offcut, in place
  of anything recorded since. Undoing Throw away returns the offcut the same way round, and leaves
  the loop alone. A double click counts once. After a click or a touch, Space and Enter press none
  of the three, though they do after Tab. A cut that's refused doesn't end the offer. A reload
  keeps nothing.
- **An offcut that's spliced in flipped is spared** on its first pass under the record head. It's
  neither faded nor darkened, though notes and feedback are added to it. A pass with Record off
  counts as its first, but winding it past by hand doesn't.
- **Recording pauses** while a pointer holds the reel or the tape runs backward. The record head
  shows that, and the Record switch stays as it's set. Notes are still heard.
- **A splice heals as it's recorded over.** It's then no longer drawn, and what's recorded from then
  on has no gap there. The older sound keeps the dip that a saved loop would have given it, even on
  spared tape, and flipped tape stays blue. One pass is enough, unless the splice or the recording
  began just as it reached the record head. Nothing heals while Record is off or paused, or below a
  quarter of normal speed, where that head is fading out.
- **Flipping a stretch of still tape twice leaves no trace,** by Z or by X, C and V. Its samples,
  color, splices and sparing are as they were, and a splice that was there before stays. Save loop
  gives the same lap, though after any edit its file may start elsewhere in it. A reel that's
  stopping is still within a moment of its gauge reading 0%.
- **No cut or splice clicks.** An edit may wait up to 10 ms for the heads to lift, and none is
  dropped or reordered. They don't lift for an edit that's behind all three.
- **A saved loop dips** for 160 samples on each side of a splice, and of the record head if that was
  recording. Its length and its other samples are the tape's own. An offcut is left out.
- **A dragged head or blade stops at the record head,** from either side, and follows again when
  the pointer comes back, whether past that head or across the middle of the loop.
- **Nothing on the deck is half hidden.** Heads that meet are drawn side by side, each with a line
  to the place that it plays. The machine's name and the hints are left out while the idler or a
  head is in their way.

## Flipping in place

- **It never changes the lap,** and every note outside the blades keeps its time. So it works on a
  loop that's too short to cut. The tape may be moving or still, and the blades stay where they are.
- **It leaves what X, C and V would** on still tape: a blue stretch with a white splice at each end,
  which is spared on its first pass and dips at its splices in a saved loop.
- **It's an edit like the others.** It never clicks, may wait up to 10 ms, and keeps its turn. The
  heads lift only if one is in the stretch or close to it. It ends listening, and doesn't interrupt
  a take. Holding Z down counts as one press.
- **It's refused while an offcut is on the block,** since the second blade is then off the deck. As
  a cut is, it's also refused if the blades were last drawn beyond the end of the loop.
- **It doesn't end the offer of Undo.** An offcut that Undo brings back still has its own join,
  which has moved with the tape if it was between the blades. To keep that join, a loop that's
  flipped after Throw away is saved from there, so its file starts elsewhere in the same lap.

## Keeping a performance

- **Take** (7) starts a take and ends it. A take is what both speakers got, Volume included. Nothing
  done to the tape interrupts it, and nor does hiding the tab. It waits while the browser has the
  sound asleep. Take turns the sound on, and is disabled where there can be none.
- **It starts 10 seconds early,** but never before the sound last came on or listening last stopped.
  Opening silence, in which both speakers are under a thousandth of full scale, is cut to 0.25 s.
  The first 160 samples fade in.
- **It rings out** for 2 seconds after the second press, fading in a straight line while the
  speakers play on. Presses do nothing meanwhile. At 4:58 it begins that fade by itself. A take
  that's all silence isn't kept.
- **The shelf holds three,** and Take refuses while it's full. Numbers count the takes that were
  kept, and are never reused.
- **Save take** downloads one as take-1.wav and so on, in stereo, with 16 bits and 32,000 samples a
  second. It stays on the shelf. A save that has begun is finished, even if its take is discarded.
- **Listen** plays a take in place of the instrument, at the Volume that's set, while the tape and
  the riff wait. It ends at the take's end, on Stop, or when that take is discarded. A piano key,
  Take, or any control of the instrument but Volume ends it too, and then acts as usual. Those
  include the voices, the blades, Fresh tape and the tape's Undo, but not Save loop, Help, or
  letting go of something. Each change fades, within 10 ms. Listen is disabled while a take runs.
- **Discard** is guarded as Throw away is. Its own Undo is offered in the take's place on the shelf
  for 30 seconds, or until the next Discard or the start of a take.
- **Leaving or reloading asks first** if a take is running, or one on the shelf is unsaved. A reload
  keeps nothing.
- **The shelf** is beside the instrument in a window that's 1180 pixels wide or more, and otherwise
  below it. There the masthead stays in view for as long as it offers Undo.

## The rules that it keeps

The proofs about sound stop at the samples that are handed to the browser. It's only tested that
those reach the speakers, and that edits, healing, saved loops and Listen don't click.

**Cutting and splicing lose no sample.** These are proved:

- Every command but Throw away, Fresh tape and Undo leaves the same samples on the loop and the
  splicing block together. No session without those three loses or doubles a bit of tape, though
  Record still replaces the sound that's on it.
- Undo brings back the very tape that Fresh tape took off, or the offcut that was thrown away, the
  same way round, if no cut or Fresh tape is asked for in between. Bringing back an offcut leaves
  the loop alone. Undo never brings anything back twice.
- A cut takes just the stretch that it's given, and a splice puts the offcut just where it's told
  to. Both keep the order of the rest. Cutting and splicing straight back moves nothing.
- Flip and Throw away leave the loop alone. Obeying a note, a switch, a fader or a turn of the reel
  doesn't touch the tape.
- While the machine runs between edits, the loop keeps its order, and only a sample that comes under
  the record head can change. Once Record is off and that head has faded out, none does. Nor does
  any once a held reel has paused recording, however it's wound. No splice heals then either.
- An edit is either made at once or put behind those that are waiting.
- The page asks for an edit only from a shortcut or a button's action, and a piano key is never a
  shortcut. Only the splicing block asks to throw the offcut away, only the masthead asks for fresh
  tape, and only its offer asks to undo. These proofs rest on Stet's experimental model of pages.
- Z, X, C, V and B edit the tape only from their own places, whatever any key types. No other
  shortcut answers to a key that's outside the digits' row and the number pad.
- The blades are always on the loop and in order, and wherever they are, a fresh loop can be cut.

It's only tested that each key and button has the right action, that the machine gets just the
commands that were asked for, once and in order, that a cut or a splice falls where the blades are
drawn, and that the tape moves as far as the reel. It's also only tested which edits wait, that
those are made in order and within 10 ms, that recording pauses when it should and spares backward
tape, and how long Undo is offered. So are that a splice heals and leaves no gap, that a second
finger's tap acts once, and that what's played while the sound starts keeps its time.

**Flipping twice restores a stretch exactly.** That's proved for the whole machine, however long you
wait between the flips, and whatever else you do that leaves the offcut on the block. Flips that
come while another edit is waiting are only tested. It's also proved that flipping the same stretch
of still tape in place twice puts every sample back. That its splices, color and sparing come back
too is only tested.

**Flip in place never changes the lap, and every note outside the blades keeps its time.** These are
proved:

- With the block empty, it reverses just the stretch that it's given, on a loop of any length, and
  every other sample stays as far from the record head as it was. With the block in use, or a
  stretch that's off the loop, it changes nothing.
- Once the block is empty and no edit is waiting, the loop keeps its length at every moment, however
  often it's flipped, until a cut, Fresh tape or Undo is asked for.
- A flip changes no tape within 3,000 samples of a playback head, unless it has waited until all
  three are silent.

It's only tested that the heads fade out and in smoothly, for a flip and for its splices, which is
what keeps it from clicking. So are its blue, its sparing and its dips, that the stretch is the one
between the blades, and that an offcut which Undo brings back finds its own join.

**Each head plays only what's passing beneath it.** These are proved:

- At every sample, each head is on the loop, and plays nothing louder than the two samples at its
  own place. No other sound on the loop or the block makes any difference to it.
- It's silent unless the tape is moving past it. From a quarter of normal speed up, forward or
  backward, it plays those samples in full, unless it has lifted off for a splice or an edit.
- An edit that has waited is made only when all three heads are silent.
- Each speaker's mix is the keyboard and the three heads, each through its own mute, and then the
  volume and a limiter. A muted head that has faded out adds nothing to either.

It's only tested that a head slides to where you put it and is drawn there, how it blends its two
samples, that it finds splices, lifts in time and lands again, that a fade ends, and that the
machine hands its heads to the mixer and each mix to its own speaker. machine/playback.tests
compares both speakers with a plain model of the loop, through random edits and in both directions.

**Feedback can't exceed a safe level,** which is half of full scale. It's proved that no sample on
the tape, in a take or handed to the speakers is louder than that. For the speakers, the proof is
of the very last step, which fills the browser's own block. It's also proved that the limiter never
boosts a signal, and that a limiter at rest leaves a safe signal alone. It's only tested that it
turns a loud wave down smoothly, and lets go afterward. How loud half of full scale is in the
room still depends on your own volume control.

**A take is exactly what the speakers got.** These are proved:

- A take that's put on the shelf is an unbroken run of the very samples that the speakers last got,
  none of them from Listen. Reading it changes only the first 160 and the last 64,000.
- Its file is written in parts. Each has the next of those samples, in order, left and then right.
- Nothing that's done to the tape ends a running take, or changes what it has caught.
- No take outlasts five minutes. The shelf never has more than three, in order and with different
  numbers, and a new take's number is higher than any before. Undo straight after Discard leaves the
  same takes in the same places.

It's only tested that a finished take reaches the shelf and stays there, and that Save take and
Discard act on the right one. So are just where a take begins and ends, the shape of its fades, the
file's header, and that the file has all of its parts.

**Takes don't disturb the instrument.** These are proved:

- A press of Take, Save take or Discard changes nothing in the machine. Unless a take is
  being listened to or the instrument is fading back in, the speakers get the machine's own samples.
- While a take plays, the tape doesn't move and none of its samples changes. The tape does run on
  for the few milliseconds in which the instrument fades out first.

It's only tested what Listen plays, which controls end it, and that the instrument comes back
afterward.

That the audio thread has enough time is only measured. A five-minute take took about 4 seconds to
save. The longest wait between blocks of sound was 20 ms while it was made and 14 ms while it was
saved, against 15 ms in a quarter minute with no take. Through a thousand flips in place it was
22 ms, and 14 ms while their splices healed. Through eight presses of Fresh tape it has been from 22
to 60 ms. On a local server, the sound comes about half a second after the first key.

It isn't proved that the machine never panics, which would stop the sound. A few things are checked
as it runs instead, such as that the tape is within a sample of its last whole step.

Three smaller things are proved:

- Save loop keeps the loop's length, and changes only samples within 160 of a join that was found.
  Finding the joins, and the dips themselves, are only tested.
- A loop that's called too short can't be cut from any placing of the blades. That any other loop
  can be is only tested.
- The places that are worked out for the heads' casings keep their set gap from each other and from
  the record head. That this gap is enough on the screen is only tested.

The rest is only tested: the voices, the echoes' timing and darkening, sparing a flipped offcut, the
bend from the reel, the WAV file, and all else that the page draws and does with a key or a pointer.
Page tests can't run the audio thread, so test/sound.mjs measures each of the built page's speakers
in Chromium, and test/takes.mjs compares saved takes with them. The sound has been measured, but no
programmer has listened to it. test/layouts.mjs tries the shortcuts on other keyboards,
test/fingers.mjs taps every button with a second finger, test/starting.mjs plays on a slow
connection, test/focus.mjs looks for focus rings, test/undo_key.mjs checks that Undo shows F8 once,
and test/cleanup.mjs checks that the scripts' browser leaves nothing behind. slow/longest_take.mjs
makes a five-minute take in real time.

    stet prove --thorough
    stet test --thorough --scripts
    stet build && SITE=site/tmp/site slow/longest_take.mjs

## Where the brief was silent

- A cut really shortens the loop, from 4.8 seconds down to 2.7 at the least. The splicing block
  holds one offcut, and a second cut is refused until that's spliced in or thrown away.
- Samples are never faded into each other at a splice. A head lifts off for a few milliseconds
  there instead, so that the join doesn't click. The two ends of one cut leave no splice when they
  meet again, unless either has been recorded over meanwhile.
- One head is fed back, even if it's muted. More feedback leaves less room for the last lap, and
  from 100% up it replaces that lap altogether.
- The page opens with a riff playing in silence. The first touch turns the sound on, and the first
  note stops the riff.

## The code

| In site/src | |
|-|-|
| rules/ | The tape and its splices, the pickup, the limiter and the saved lap, with their claims. |
| machine/ | The whole instrument as one plain value. sessions.stet has its claims about whole sessions. |
| takes/ | The studio, which runs on the audio thread. It holds the machine, catches takes, and shelves, plays and saves them. |
| drawing/ | Where the tape, its marks, the heads, the blades and the keys lie. |
| state/ | The page's vars. engine.stet runs the studio and sends it requests. |
| views/ | The markup, with its styles and page tests. |

It uses Stet's look, icons, dialog, toasts, tooltips and shortcuts. These parts were left out:

- widgets/range_slider is straight, and the blades ride round a loop.
- extra/gestures merges fingers into one pan or zoom, and here each finger holds its own part.
- extra/undo keeps versions of a document, and the tape changes 32,000 times a second.
- A take's Undo isn't a toast. A page has one list of those, and a phone's masthead has room for
  only the tape's.
- widgets/shortcuts lists the keys in Help, but doesn't hear them. It goes by what a key types, and
  the piano keys, `<` and `>` have to hear a key's release.
