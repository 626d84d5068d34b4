// How the deck is laid out just now.
import ../drawing/track { Track }
import ../rules/tape { full_length }
import ./engine

// The length of loop that the idler is set for, which takes a moment to follow a cut or a splice.
var idler_length = full_length

pub live path = Track(engine.seen.length).stretched_to(@idler_length)

task slide_idler {
  run while @idler_length != engine.seen.length

  loop {
    await sleep(15ms)
    @idler_length = engine.seen.length + (@idler_length - engine.seen.length) * 2 / 3
  }
}
