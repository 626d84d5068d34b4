# Hands on the Tape

This is a web page for fans of dub and early electronic music. A small keyboard is wired to a loop
of tape that you can see and handle. Each note leaves a colored mark, which sounds as it passes
three playback heads and comes round darker on every lap. You can slide the heads, thumb the reel
and cut the tape while it plays. The page synthesizes all of its own sound.

    stet run --watch    # serves it at http://127.0.0.1:8080
    stet release        # writes the site to site/dist

It's written in Stet, whose pages are experimental, and it has been tried only in Chromium.

## A first session

1. Click **Turn the sound on**, and you hear a riff. Click **Riff** to stop it, and then **Fresh
   tape** to clear the loop.
2. Click **Skank**, and tap the H key. Its mark travels past the three heads, and echoes at each.
3. Watch that mark, which leads its fainter repeats. Just before it reaches the second blue blade,
   about three and a half seconds after the note, press Z. The tape between the blades turns blue.
4. Wait five seconds. As the blue stretch passes the heads, the echoes swell up before their note.
5. Press 7 to start a take, and press it again to end it. A take starts 10 seconds early, so it has
   caught what you just heard. Two seconds later, Take 1 is on the shelf.
6. Click **Save take** to download take-1.wav.

## The rules

### Playing

- Play with the mouse, your fingers, or the letters from A to L and the row above them. The page
  opens with a riff playing in silence. The first touch turns the sound on, and the first note stops
  the riff.
- Each letter or digit here names a place on a US keyboard, whatever yours types there. It answers
  nowhere else, except on the number pad with Num Lock on. Holding a shortcut counts as one press.
  **Help** lists them all.
- On a touch screen, a tap on any button acts once, whatever other fingers hold, and they keep their
  hold, even through Help. A finger that scrolls, or strays over 15 pixels, presses nothing.
- While the sound is starting, or waking after the browser put it to sleep, the page says so. The
  tape runs in silence meanwhile, and takes each note and edit at its own time, to within 0.1 s.
- Sound needs https or a local address. Where there can be none, the page says so, the tape runs in
  silence, and Take is disabled.

### The heads and the reel

- Move a head or a blade by dragging it, or with the arrow keys. A dragged one stops at the record
  head from either side. It follows again when the pointer comes back, whether past that head or
  across the middle of the loop.
- The keys 1, 2 and 3 mute the heads. One head is fed back, even if it's muted. More feedback leaves
  less room for the last lap, and from 100% up it replaces that lap altogether.
- Hold the reel to stop the tape, or wind it either way. `<` and `>` slow and hurry it. A reel
  that's stopping is still within a moment of its gauge reading 0%.
- Turn **Record** off to keep the loop from fading. Recording also pauses while a pointer holds the
  reel or the tape runs backward. The record head shows that, the switch stays as it's set, and
  notes are still heard.

### Editing the tape

- **Cut** (X) moves what's between the blades to the splicing block, and shortens the loop, from 4.8
  seconds down to 2.7 at the least. **Flip** (C) turns that offcut round. **Splice back** (V)
  returns it to its own join, and **Splice at blade** (B) puts it somewhere else.
- **Flip in place** (Z) leaves what X, C and V would on still tape, but the tape may be moving. The
  lap, the blades and the time of every note outside them stay as they are, so it works on a loop
  that's too short to cut.
- The block holds one offcut. While it does, the second blade is off the deck, and X and Z are
  refused.
- X, B and Z go by the blades as they were last drawn. Within about a frame of another edit, that
  may be where they were on the earlier loop. X and Z are refused if that's beyond the loop's end.
- No edit clicks, and none is dropped or reordered. One may wait up to 10 ms for the heads to lift.
  They don't lift for an edit that's behind all three, or for a Z that's clear of them all.
- Flipped tape is blue, and is spared on its first pass under the record head. It's then neither
  faded nor darkened, though notes and feedback are added to it. A pass with Record off counts as
  its first, but winding it past by hand doesn't.
- Flipping a stretch of still tape twice, by Z or by X, C and V, leaves its samples, color, splices
  and sparing as they were.

### Splices

- A splice is drawn white. Its samples are never faded into each other, and a head lifts off for a
  few milliseconds there instead, so that it doesn't click. The two ends of one cut leave no splice
  when they meet again, unless either has been recorded over meanwhile.
- A splice heals as it's recorded over. It's then no longer drawn, and new sound has no gap there.
  The older sound keeps the dip that a saved loop would have given it, even on spared tape, and
  flipped tape stays blue.
- One pass heals a splice, unless it or the recording began just as it reached the record head.
  Nothing heals while Record is off or paused, or below a quarter of normal speed.

### Discarding and undoing

- **Fresh tape** and **Throw away** can be undone for 30 seconds, or until the next cut, Fresh tape
  or Throw away. A refused cut doesn't end that offer, and nor does Z.
- Undoing Fresh tape restores the loop, its marks, its splices and any offcut, in place of anything
  recorded since. Undoing Throw away returns the offcut the same way round, and leaves the loop
  alone. The offcut still has its own join, even if Z has moved that.
- A take's **Discard** has its own Undo, in the take's place on the shelf. That's offered for 30
  seconds, or until the next Discard or the start of a take.
- A double click or tap on Fresh tape, Throw away or Discard counts once, even from a second finger.
  Space and Enter don't press those or the tape's Undo after a click or a touch, but do after Tab.
- A reload keeps nothing. Leaving or reloading asks first if a take is running, or if one on the
  shelf isn't marked as saved.

### Saving a loop

- **Save loop** downloads one lap as a WAV file, at the speed that's set and without any offcut. It
  dips for 160 samples on each side of a splice, and of the record head if that was recording. Its
  length and its other samples are the tape's own.
- After any edit, the file may start elsewhere in the lap. A loop that's flipped in place while
  Throw away can be undone is saved from the offcut's join.

### Takes

- **Take** (7) turns the sound on, and starts or ends a take, which is what both speakers got,
  Volume included. Nothing done to the tape interrupts it, and nor does hiding the tab. It waits
  while the sound is asleep or starting.
- A take starts 10 seconds early, but never before the sound last came on or listening last stopped.
  Opening silence, in which both speakers are under a thousandth of full scale, is cut to 0.25 s.
  The first 160 samples fade in.
- It rings out for 2 seconds after the second press, fading in a straight line while the speakers
  play on, and presses do nothing meanwhile. At 4:58 it begins that fade by itself.
- The shelf holds three takes, and Take refuses while it's full. One that's all silence isn't kept.
  Numbers count the takes that were kept, and are never reused.
- **Save take** downloads a WAV file in stereo, with 16 bits and 32,000 samples a second. The take
  stays on the shelf. A save that has begun is finished, even if its take is discarded.
- **Listen** plays a take in place of the instrument, at the Volume that's set, while the tape and
  the riff wait. It's disabled while a take runs. Each change fades, within 10 ms.
- Listening ends at the take's end, on Stop, or when that take is discarded. A piano key, Take, or
  any control of the instrument but Volume ends it too, and then acts as usual. Those include the
  voices, the blades, the edits, Fresh tape and the tape's Undo. Save loop and Help don't end it,
  and nor does letting go of something, except as "Known limits" says.

### The layout

- Heads that meet are drawn side by side, each with a line to the place that it plays. The machine's
  name and the hints are left out while the idler or a head is in their way.
- The shelf is beside the instrument in a window that's 1180 pixels wide or more. Otherwise it's
  below, and the masthead stays in view for as long as it offers Undo.

## Known limits

- If the sound's script fails to download, the page blames the browser, and stays silent until a
  reload.
- With `<` and `>` both held, letting go of the later one ends listening.
- Undo goes back one step, so a second Fresh tape loses the loop. On a short screen, the masthead
  can put Fresh tape where Throw away just was.
- A take says "Saved" even if the browser refused the download.
- With forced colors, the peak meter is blank and the black keys are white.
- A head's time can be drawn across a blade.

## What is proved

The proofs about sound stop at the samples that are handed to the browser. Those about keys and
buttons rest on Stet's experimental model of pages.

**Cutting and splicing lose no sample.**

- Every command but Throw away, Fresh tape and Undo leaves the same samples on the loop and the
  block together. No session without those three loses or doubles a bit of tape, though Record still
  replaces its sound.
- A cut takes just the stretch that it's given, and a splice puts the offcut just where it's told
  to. Both keep the order of the rest, and cutting and splicing straight back moves nothing.
- Flip and Throw away leave the loop's samples alone. Obeying a note, a switch, a fader or a turn of
  the reel doesn't touch the tape. An edit is either made at once or put behind those that wait.
- Between edits, the loop keeps its order, and only a sample that comes under the record head can
  change. None does, and no splice heals, once that head has faded out for Record being off or the
  reel being held, however it's wound.
- Undo brings back the very tape that Fresh tape took off, or the offcut's samples the same way
  round, if no cut or Fresh tape is asked for in between. Bringing back an offcut leaves the loop's
  samples alone, and nothing comes back twice.
- The blades are always on the loop and in order. Wherever they are, a fresh loop can be cut, and
  one that's called too short can't.
- Save loop keeps the loop's length, and changes only samples within 160 of a join that was found.

**Flipping is exact.**

- Flipping the offcut twice restores it, whatever you do in between that leaves it on the block, if
  no other edit is waiting. Flipping a stretch of still tape in place twice puts every sample back.
- Flip in place reverses just the stretch that it's given, on a loop of any length, and every other
  sample stays as far from the record head as it was. With the block in use, or a stretch that's off
  the loop, it changes nothing.
- Once the block is empty and no edit is waiting, the loop keeps its length at every moment, until a
  cut, Fresh tape or Undo is asked for.

**Each head plays only what's passing beneath it.**

- At every sample, each head is on the loop, and plays nothing louder than the two samples at its
  own place. No other sound on the loop or the block makes any difference to it.
- It's silent unless the tape is moving past it. From a quarter of normal speed up, either way, it
  plays those samples in full, unless it has lifted off for a splice or an edit.
- An edit that has waited is made only when all three heads are silent. A flip in place that hasn't
  waited changes no tape within 3,000 samples of one.
- Each speaker's mix is the keyboard and the three heads, each through its own mute, and then the
  volume and a limiter. A muted head that has faded out adds nothing to either.
- The places that are worked out for the heads' casings keep their set gap from each other and from
  the record head.

**Feedback can't exceed a safe level,** which is half of full scale. How loud that is in the room
still depends on your own volume control.

- No sample on the tape, in a take or handed to the speakers is louder. For the speakers, the proof
  is of the very last step, which fills the browser's own block.
- The limiter never boosts a signal, and one at rest leaves a safe signal alone.

**A take is exactly what the speakers got, and doesn't disturb the instrument.**

- A take that's put on the shelf is an unbroken run of the very samples that the speakers last got,
  none of them from Listen. Reading it changes only the first 160 and the last 64,000. Each part of
  its file has the next of those samples, in order, left and then right.
- Nothing that's done to the tape ends a running take, or changes what it has caught.
- No take outlasts five minutes. The shelf never has more than three, in order of their numbers, and
  a new take's number is higher than any before. Undo straight after Discard leaves the same takes
  in the same places.
- Take, Save take and Discard change nothing in the machine. Unless a take is being listened to or
  the instrument is fading back in, the speakers get the machine's own samples.
- Once the instrument has faded out for Listen, the tape doesn't move and none of its samples
  changes while the take plays.

**Only the right keys and buttons edit the tape.**

- The page asks for an edit only from a shortcut or a button's action, and a piano key is never a
  shortcut. Only the splicing block asks to throw the offcut away, only the masthead asks for fresh
  tape, and only its offer asks to undo.
- Z, X, C, V and B edit the tape only from their own places, whatever any key types. No other
  shortcut answers to a key that's outside the digits' row and the number pad.

## What is only tested or measured

Every other rule is only tested. These are the ones that could be mistaken for proved:

- **The page** gives each key, button and finger the right action. The machine gets just the
  commands that were asked for, once and in order, and on time while the sound starts. Edits fall
  where the blades are drawn, and a head goes where you put it and is drawn there, clear of the
  others.
- **The right edits wait,** and are made in order and within 10 ms. Two flips restore an offcut even
  then. Undo is offered for the right time, and an offcut that it brings back finds its own join. A
  loop that isn't called too short can be cut.
- **Nothing clicks** at an edit, a splice, a healed splice, a saved loop's join or Listen. That
  includes finding the joins, lifting and landing the heads in time, the dips, and that each fade
  ends.
- **The tape** moves as far as the reel, and recording pauses when it should. Splices heal, flipped
  tape is blue and spared, and flipping back restores all of those.
- **The sound** has the right voices, echoes, darkening and bend. A head blends its two samples, the
  machine hands its heads to the mixer, and each mix reaches its own speaker. The limiter turns a
  loud wave down smoothly, and lets go afterward.
- **A take** begins, ends and fades where it should, reaches the shelf and stays there. Save take
  and Discard act on the right one, and a WAV file has the right header and all of its parts. Listen
  plays the right sound, ends when it should, and gives the instrument back.

It isn't proved that the machine never panics, which would stop the sound. A few things are checked
as it runs instead, such as that the tape is within a sample of its last whole step.

That the audio thread has enough time is only measured, and no programmer has listened to the page.
On a local server, the sound comes within about half a second of the first key. A five-minute take
took 2 to 4 seconds to save. These were the longest waits between blocks of sound:

| During | Longest wait |
|-|-|
| A quarter minute with no take | 11 to 15 ms |
| A five-minute take, and then its save | 15 to 20 ms, and then 14 to 17 ms |
| A thousand flips in place, and then their healing | 22 ms, and then 14 ms |
| Eight presses of Fresh tape | 22 to 60 ms |

These commands run all of the checks. The last makes a five-minute take in real time.

    stet prove --thorough
    stet test --thorough --scripts
    stet build && SITE=site/tmp/site slow/longest_take.mjs

## Where the code is

| In site/src | What it has |
|-|-|
| rules/ | The tape, its splices and its sparing, the pickup, the limiter and the saved lap are here. |
| machine/ | This is the whole instrument as one plain value. sessions.stet has its claims about whole sessions, and playback.tests compares both speakers with a plain model. |
| takes/ | The studio holds the machine, and catches, shelves, plays and saves takes. errand.stet is what the page asks of it, and output.stet fills the browser's block. |
| state/ | These are the page's vars. engine.stet queues errands, timing.stet counts their time, and handover.stet runs the studio on the page and then on the audio thread. |
| drawing/ | This works out where the tape, its marks, the heads, the blades and the keys lie. |
| views/ | This is the markup, with its styles and page tests. |

Tests lie beside their code. They share the helpers in helpers.tests, machine/playing.tests,
machine/listening.tests and takes/performing.tests. Spec functions and plain models are kept apart
from the code that they check, however alike they look.

A page test can't run the audio thread, so the scripts in test/ drive the built page in Chromium.
They measure its speakers and its takes, and try slow connections, other keyboards and second
fingers. Each says at its top what it checks, and their helpers are in test/support.

The page uses Stet's look, icons, dialog, toasts, tooltips and shortcuts. These parts were left out:

- widgets/range_slider is straight, and the blades ride round a loop.
- extra/gestures merges fingers into one pan or zoom, and here each finger holds its own part.
- extra/undo keeps versions of a document, and the tape changes 32,000 times a second.
- A take's Undo isn't a toast. A page has one list of those, and a phone's masthead has room for
  only the tape's.
- widgets/shortcuts lists the keys in Help, but doesn't hear them. It goes by what a key types, and
  the piano keys, `<` and `>` have to hear a key's release.
