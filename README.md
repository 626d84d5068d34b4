# Hands on the Tape

A small keyboard wired to a loop of tape that you can see and handle. Each note leaves a colored
mark, which sounds as it passes three playback heads and comes round darker on every lap. The page
synthesizes all of its own sound.

    stet run --watch    # serves it at http://127.0.0.1:8080
    stet release        # writes the site to site/dist

It's written in Stet, whose pages are experimental, and it has been tried only in Chromium. Sound
needs https or a local address. Without it, the page says so and the tape runs in silence.

## Playing it

- **Play** with the mouse, your fingers, or the letters from A to L and the row above them.
- **Slide a head** by dragging it, or with the arrow keys. 1, 2 and 3 mute the heads.
- **Thumb the reel.** Hold it to stop the tape, or wind it either way. `<` and `>` slow and hurry it.
- **Cut** (X) takes out what's between the two blue blades. **Flip** (C) turns it round. **Splice
  back** (V) returns it to its own join, and **Splice at blade** (B) puts it somewhere else. Flipped
  tape is blue, and splices are white.
- Turn **Record** off to keep the loop from fading. **Save loop** downloads one lap as a WAV file.

## The rules that it keeps

**Cutting and splicing lose no sample.** It's proved that every command but Throw away and Fresh
tape leaves the same samples on the loop and the splicing block together. It's also proved that a
cut takes just the stretch that it's given, that a splice keeps the order of both pieces, and that
cutting and splicing straight back leaves every sample where it was. Turning the blades' places into
a stretch is only tested. The record head goes on recording over the loop while Record is on.

**Flipping twice restores a stretch exactly.** That's proved, and so is that the running machine
never touches the offcut, however long you wait between the flips.

**Each head plays only what's passing beneath it.** It's proved that what a head picks up depends on
no tape but the two samples at its place, is no louder than they are, and is silence if the tape
isn't passing. Working out that place and speed, and drawing the head there, are only tested.

**Feedback can't exceed a safe level,** which is half of full scale. It's proved that no sample on
the tape, and none that the machine hands to the browser, is louder than that. It's also proved that
the limiter never boosts a signal, and that a limiter at rest leaves a safe signal alone. How loud
that is in the room still depends on your own volume control.

The rest is only tested: the voices, the echoes' timing and darkening, the bend from the reel, the
WAV file, and all that the page draws and does with a key or a pointer. Page tests can't run the
audio thread, so test/sound.mjs measures the built page's real output in Chromium. The sound has
been measured, but nobody has yet listened to it.

    stet prove --thorough
    stet test --thorough --scripts

## Where the brief was silent

- A cut really shortens the loop, from 4.8 seconds down to 2.7 at the least. The splicing block
  holds one offcut, and a second cut is refused until that's spliced in or thrown away.
- Samples are never faded into each other at a splice. A head lifts off for a few milliseconds
  there instead, so that the join doesn't click.
- One head is fed back, even if it's muted. More feedback leaves less room for the last lap, and
  from 100% up it replaces that lap altogether.
- The page opens with a riff playing in silence. The first touch turns the sound on, and the first
  note stops the riff.
- Nothing is kept after a reload.

## The code

| In site/src | |
|-|-|
| rules/ | The tape, the pickup and the limiter, with their claims. |
| machine/ | The whole instrument as one plain value, which runs on the audio thread. |
| drawing/ | Where the tape, its marks, the blades and the keys lie. |
| state/ | The page's vars. engine.stet runs the machine and sends it commands. |
| views/ | The markup, with its styles and page tests. |

It uses Stet's look, icons, dialog, tooltips and shortcuts. These parts were left out:

- widgets/range_slider is straight, and the blades ride round a loop.
- extra/gestures merges fingers into one pan or zoom, and here each finger holds its own part.
- extra/undo keeps versions of a document, and the tape changes 32,000 times a second.
- widgets/toasts go away, and the splicing block's advice has to stay.
- The piano keys, `<` and `>` don't use widgets/shortcuts, since they have to hear a key's release.
