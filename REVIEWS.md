# Reviews

## 2027-01-08, after Flip in place

I found two small bugs, and no lost sample, click or panic that breaks a rule.

I drove the built page in Chromium, with its real audio thread, and measured both speakers. I didn't
listen to it. These all kept the rules:

- Z once and twice on still tape, compared sample by sample. The ticket's swell and its timings. Z
  on the shortest loop, between Throw away and Undo, in a fader, in Help and while listening.
- Two runs of about 340 random edits, Undos, slides and changes of speed on a drone, one with Record
  on. Sixteen held keys with Feedback at 130%, which peaked at just half of full scale.
- Takes through those runs, through sleep and a hidden window, and of the full five minutes. Each
  matched the speakers between its fades.
- Double taps on Discard and Fresh tape, a reload with unsaved takes, drags past the record head and
  off the deck, and windows from 320 to 1280 pixels wide.

### Bugs

1. **On some keyboards, a key that's no shortcut edits the tape.**
   - Input: on Dvorak, press the key at the place of the US `/`, just right of `>`. It sends the
     code `Slash` and the key `z`. Or press Fresh tape, and then the code `Backslash` with the key
     `x`, as on Turkish F.
   - Right answer: nothing happens. README.md says that letters "name a key's place on a US keyboard,
     whatever yours types there", and the ticket says so of Z and X.
   - What it did: the first flipped the tape in place. The second cut the lap to 3.60 s and ended
     the offer of Undo, so the discarded tape was gone.
2. **Letting go of a key can end listening.**
   - Input: make a take. Hold `<` and then `>` too, click Listen, and let go of `>`.
   - Right answer: the take plays on. README.md says that letting go of something doesn't end it.
   - What it did: listening stopped. With only `<` held, letting go leaves it playing.

### For the owner to decide

README.md allows or mentions each of these, but a player could be hurt by them.

- **One stray key ends an Undo for good.** After Fresh tape, X cuts the blank loop and the old one is
  lost. After Discard, 7 loses that take, even if the shelf has room for both. Each key is next to
  the piano's.
- **Fresh tape twice, a second apart, loses the loop.** Undo is still offered, and brings back the
  blank tape from between the presses.
- **Fresh tape and cutting hold up the audio thread.** The longest wait between blocks was 15 ms when
  idle, 14 ms with Z, 27 ms with X, C and V, and 58 ms with Fresh tape. With two browsers editing at
  once it was 98 ms. A real sound card may drop out then, which no test of the samples would show.
- **X within a frame of V cuts the wrong stretch.** Sent together, they left a lap of 3.90 s and not
  3.60 s. With 30 ms between them it was right.
- **A head's time is drawn across a blade** that's at the same place, as at 0.30 s, and two close
  blades overlap on a wheel. They can still be made out, but README.md says that nothing is half hidden.
