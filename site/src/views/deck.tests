import test_tabs { BoundingBox, BrowserTab, css, wait }
import ../drawing/track { Track }
import ../helpers { NoSoundCard, open_deck, open_shortest_loop }
import ../state/speakers { SoundCard }

with test_tabs, SoundCard = NoSoundCard {}

// A line's box has room above and below its letters.
fn letters_in(line: BoundingBox) -> BoundingBox {
  BoundingBox { ..line, y: line.y + 0.15 * line.height, height: 0.7 * line.height }
}

// The idler's own box grows and shrinks as it turns, so this goes by the cap at its middle.
fn idler_box(tab: BrowserTab) -> BoundingBox {
  cap = tab.bounding_box(css(".idler .cap"))
  rim = 2.3 * cap.width
  BoundingBox {
    x: cap.x - rim,
    y: cap.y - rim,
    width: cap.width + 2.0 * rim,
    height: cap.height + 2.0 * rim,
  }
}

// The words that show on the deck, but run into other words or lie under a part.
fn covered_words(tab: BrowserTab) -> List<Text> {
  printed = ".hint, .hints text, .model, .plate dt, .plate dd"
  words = css("{printed}, .delay, .name")
  boxes = tab.bounding_boxes(words).map(letters_in)

  // Only what's printed on the plate is drawn beneath these.
  parts = tab.bounding_boxes(css(".casing, .grip")) + [idler_box(tab)]
  beneath = tab.texts(css(printed))
  var covered = List<Text>()
  for i, text in tab.texts(words) {
    is_under_part = beneath.has(text) and parts.any(part => part.overlaps(boxes[i]))
    if is_under_part or boxes.count(box => box.overlaps(boxes[i])) > 1 { covered.push(text) }
  }

  covered
}

test "no words are half covered on the shortest loop" {
  set_time_limit(3m)
  tab = open_shortest_loop()
  for pixels in [1280, 390] {
    tab.resize(pixels, 800)
    expect covered_words(tab) == []
  }
}

test "no words are half covered as the heads go round together, on a loop of any length" {
  set_time_limit(5m)
  tab = open_deck()
  expect tab.texts(css(".hints text, .model")).size == 5
  for i, x in [374.0, 597.0, 820.0] { tab.finger_down(css("#deck"), x, 31.0, finger: i + 1) }
  for length in [153_600, 115_200, 86_400] {
    for distance in 3000..length by 12_000 {
      point = Track(length).spot(distance).point
      for finger in 1..=3 {
        tab.finger_move(css("#deck"), point.x, point.y, finger: finger)
      }

      wait(500ms)
      for pixels in [390, 1280] {
        tab.resize(pixels, 800)
        expect covered_words(tab) == []
      }
    }

    // This takes the heads back across the middle of the loop.
    for finger in 1..=3 {
      for y in [365.0, 85.0] { tab.finger_move(css("#deck"), 300.0, y, finger: finger) }
    }

    if tab.is_disabled("Cut") { continue }
    for step in ["Cut", "Throw away"] { tab.press_in(step, "enter") }
    wait(1s)
  }
}
