// How the deck is laid out just now.
import ../drawing/spacing { Spacing }
import ../drawing/track { Track }
import ../rules/tape { full_length }
import ./engine

// These suit the sizes in tape_heads.css, which draws the heads larger on a phone.
table Screen | casings: Spacing                    | delays: Spacing {
  wide       | Spacing { gap: 3400, margin: 3200 } | Spacing { gap: 5200, margin: 2600 }
  phone      | Spacing { gap: 5100, margin: 5100 } | Spacing { gap: 10_400, margin: 5200 }
}

var screen = measure_screen()

// The length of loop that the idler is set for, which takes a moment to follow a cut or a splice.
var idler_length = full_length

pub live path = Track(engine.seen.length).stretched_to(@idler_length)

live distances = engine.seen.heads.map(head => head.distance)

// Where each head's casing and delay are drawn, which is beside the head if another is in the way.
pub live casings = @screen.casings.spread(@distances, engine.seen.length)
pub live delays = @screen.delays.spread(@distances, engine.seen.length)

fn measure_screen() -> Screen {
  if Window.matches_media("(max-width: 600px)") { :phone } else { :wide }
}

task follow_screen {
  loop {
    await Window.wait_for(["resize"])
    @screen = measure_screen()
  }
}

task slide_idler {
  run while @idler_length != engine.seen.length

  loop {
    await sleep(15ms)
    @idler_length = engine.seen.length + (@idler_length - engine.seen.length) * 2 / 3
  }
}
