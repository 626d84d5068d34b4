# Reviews

## 2027-01-08, after Flip in place

I found two small bugs, and no lost sample, click or panic that breaks a rule.

I drove the built page in Chromium, with its real audio thread, and measured both speakers. I didn't
listen to it. These all kept the rules:

- Z once and twice on still tape, compared sample by sample. The ticket's swell and its timings. Z
  on the shortest loop, between Throw away and Undo, in a fader, in Help and while listening.
- Two runs of about 340 random edits, Undos, slides and changes of speed on a drone, one with Record
  on. Sixteen held keys with Feedback at 130%, which peaked at just half of full scale.
- Takes through those runs, through sleep and a hidden window, and of the full five minutes. Each
  matched the speakers between its fades.
- Double taps on Discard and Fresh tape, a reload with unsaved takes, drags past the record head and
  off the deck, and windows from 320 to 1280 pixels wide.

### Bugs

1. **On some keyboards, a key that's no shortcut edits the tape.**
   - Input: on Dvorak, press the key at the place of the US `/`, just right of `>`. It sends the
     code `Slash` and the key `z`. Or press Fresh tape, and then the code `Backslash` with the key
     `x`, as on Turkish F.
   - Right answer: nothing happens. README.md says that letters "name a key's place on a US keyboard,
     whatever yours types there", and the ticket says so of Z and X.
   - What it did: the first flipped the tape in place. The second cut the lap to 3.60 s and ended
     the offer of Undo, so the discarded tape was gone.
2. **Letting go of a key can end listening.**
   - Input: make a take. Hold `<` and then `>` too, click Listen, and let go of `>`.
   - Right answer: the take plays on. README.md says that letting go of something doesn't end it.
   - What it did: listening stopped. With only `<` held, letting go leaves it playing.

### For the owner to decide

README.md allows or mentions each of these, but a player could be hurt by them.

- **One stray key ends an Undo for good.** After Fresh tape, X cuts the blank loop and the old one is
  lost. After Discard, 7 loses that take, even if the shelf has room for both. Each key is next to
  the piano's.
- **Fresh tape twice, a second apart, loses the loop.** Undo is still offered, and brings back the
  blank tape from between the presses.
- **Fresh tape and cutting hold up the audio thread.** The longest wait between blocks was 15 ms when
  idle, 14 ms with Z, 27 ms with X, C and V, and 58 ms with Fresh tape. With two browsers editing at
  once it was 98 ms. A real sound card may drop out then, which no test of the samples would show.
- **X within a frame of V cuts the wrong stretch.** Sent together, they left a lap of 3.90 s and not
  3.60 s. With 30 ms between them it was right.
- **A head's time is drawn across a blade** that's at the same place, as at 0.30 s, and two close
  blades overlap on a wheel. They can still be made out, but README.md says that nothing is half hidden.

## 2027-01-08, a second look

I found three more bugs, with a second finger and with the start of the sound. I found no panic, and
no edit that loses a sample. The code hasn't changed, so the two bugs above are still open.

I drove the built page in Chromium, with its real audio thread and emulated touch. I didn't listen to
it. These all kept the rules:

- Three five-minute takes in a row, full of notes and flips. I saved them all at once, while
  discarding one and listening to another. Each file matched the speakers between its fades.
- Double taps and clicks where another Discard, Fresh tape or Undo moves under the second one.
- Space and Enter after the focused button is disabled or removed. Undo while Help is open. Notes
  held through Cut and F8, dragged off the keys, or held with two mouse buttons.
- Leaving and coming back by the Back button, and refusing a reload in the middle of a take.
- Swipes over more keys than there are voices, and 300 flips on one loop.

### Bugs

1. **While one finger holds something, another finger can't press a button.**
   - Input: on a touch screen of 390x800, hold the reel until the tape stops, and tap Cut with
     another finger. At 1180x820, hold a piano key, the reel or a head, and tap Cut, Flip in place,
     Record or Take.
   - Right answer: the button acts. SPEC.md has the player thumb the reel and snip the tape while it
     sounds, and a touch screen has no shortcuts to do that with. A second finger does move a head
     or a fader.
   - What it did: nothing, in all 13 tries, even after the first finger was lifted. So Take doesn't
     start, and Record goes on fading the loop. Each button worked when it was tapped alone.
2. **What's played while the sound starts up is held back, and then all done at once.**
   - Input: have the server take 1 s over `assets/audio-*.js`, as a slow connection would. Click to
     turn the sound on, and 0.2 s later tap A, S, D and F, a quarter second apart.
   - Right answer: four notes a quarter second apart on the tape, as there are with no delay, or else
     a page that says it isn't ready.
   - What it did: it already said "Play a few keys", and then recorded the four as one chord, at the
     limiter's ceiling. The wait from the first key to sound was 0.25 s on a local server, and 0.5 s
     with the processor slowed four times.
   - Edits are held too. With a delay of 0.5 s, press X, V and X as the first keys, a quarter second
     apart. The lap should be 3.60 s, since README.md lets an edit wait 10 ms, and use old blades
     for only about a frame. It was 3.90 s. With no delay, and keys 0.1 s apart, that happened in
     one try of two.
3. **One failed download turns the sound off for good, and the page blames the browser.**
   - Input: open the page, and have the server fail `assets/audio-*.js` at the first key, as when
     the connection has dropped since the page loaded. Let it work again, and play on.
   - Right answer: the sound comes on at a later key, or the page says that something didn't load.
     README.md gives only the lack of https as a reason for silence.
   - What it did: it said "This browser won't make sound", and stayed silent with Take disabled,
     through later keys and clicks. Nothing says to reload.

### For the owner to decide

- **Splices never heal, so Z wears the loop out.** The heads lift at every old splice, even in a note
  that was recorded over it afterward. After 10 flips on moving tape, a newly held note's echo had 20
  gaps a lap. After 100 it had 158, and was silent for 14% of the lap, and after 300 for 37%. Only
  Fresh tape clears them all, and neither Help nor README.md warns of it.
- **A take says "Saved" even if the browser refused the download.** With downloads blocked, a reload
  then lost it without asking. A page can't tell, but it could say less.
- **The masthead can put Fresh tape where Throw away just was.** At 844x390, scroll until Throw away
  is at the top, and tap it twice, 0.6 s apart. The second tap wipes the loop. Undo brings back the
  loop, but the offcut is gone.
- **With forced colors,** as in Windows' high contrast, the Tape peak meter is blank, and the black
  keys look like white ones.
