import test_tabs { BrowserTab, css, wait }
import ../helpers { NoSoundCard, open_deck, place_of }
import ../state/speakers { SoundCard }

with test_tabs, SoundCard = NoSoundCard {}

test "a head follows a drag round to the far side, and stays where it's dropped" {
  tab = open_deck()
  expect tab.texts(css(".delay")) == ["0.30 s", "0.75 s", "1.20 s"]
  tab.point_at(css("#deck"), 597.0, 35.0)
  tab.pointer_down()
  tab.point_at(css("#deck"), 975.0, 420.0)
  tab.pointer_up()
  tab.point_at(css("#deck"), 500.0, 420.0)
  expect tab.texts(css(".delay")) == ["0.30 s", "2.40 s", "1.20 s"]
}

test "a head that's held by its right edge goes left when it's dragged left" {
  tab = open_deck()
  tab.point_at(css("#deck"), 619.0, 35.0)
  tab.pointer_down()
  tab.point_at(css("#deck"), 614.0, 35.0)
  expect tab.texts(css(".delay")) == ["0.30 s", "0.74 s", "1.20 s"]
}

test "the arrow keys move a head, but not onto the record head" {
  tab = open_deck()
  tab.press_in("Head 3", "right")
  for _ in 0..9 { tab.press_in("Head 1", "left") }
  expect tab.texts(css(".delay")) == ["0.10 s", "0.75 s", "1.25 s"]
}

test "two fingers move two heads, until they're interrupted" {
  tab = open_deck()
  tab.finger_down(css("#deck"), 374.0, 35.0)
  tab.finger_down(css("#deck"), 820.0, 35.0, finger: 2)
  tab.finger_move(css("#deck"), 473.0, 35.0)
  tab.finger_move(css("#deck"), 721.0, 35.0, finger: 2)
  expect tab.texts(css(".delay")) == ["0.50 s", "0.75 s", "1.00 s"]
  expect tab.count(css(".held")) == 2
  tab.cancel_touch()
  expect tab.count(css(".held")) == 0
}

test "a head lights up only when a mark reaches it" {
  tab = open_deck()
  lit = css(".glow:not([r='0'])")
  tab.click("Riff")
  tab.type("Feedback", "0")
  wait(2s)
  tab.click("Fresh tape")
  wait(1s)
  tab.click("Skank")
  tab.set_frame_rate(50)
  wait(100ms)
  tab.press("a")
  wait(200ms)
  expect tab.count(lit) == 0
  wait(200ms)
  expect tab.attribute(lit, "class") == "glow head-one"
  wait(500ms)
  expect tab.attribute(lit, "class") == "glow head-two"
  wait(400ms)
  expect tab.attribute(lit, "class") == "glow head-three"
}

fn head_places(tab: BrowserTab) -> List<(F64, F64)> {
  [1, 2, 3].map(number => place_of(tab, "Head {number}")).map(((x, y)) => (x.round(), y.round()))
}

// The top of the loop starts at 225, and a second of tape is 496 long.
test "each head is drawn at its own distance, with or without an offcut" {
  tab = open_deck()
  expect head_places(tab) == [(374.0, 85.0), (597.0, 85.0), (820.0, 85.0)]
  for _ in 0..12 { tab.press_in("Head 3", "left") }
  tab.click("Cut")
  wait(2s)
  expect head_places(tab) == [(374.0, 85.0), (597.0, 85.0), (522.0, 85.0)]
}

test "a head stops at the record head, and follows again when the pointer comes back" {
  tab = open_deck()
  tab.point_at(css("#deck"), 374.0, 35.0)
  tab.pointer_down()
  for (x, y, delay) in [
    (200.0, 35.0, "0.10 s"),
    (35.0, 225.0, "0.10 s"),
    (374.0, 35.0, "0.30 s"),
    (1165.0, 225.0, "1.96 s"),
    (975.0, 415.0, "2.40 s"),
    (35.0, 225.0, "4.36 s"),
    (374.0, 35.0, "4.70 s"),
    (35.0, 225.0, "4.36 s"),
  ] {
    tab.point_at(css("#deck"), x, y)
    expect tab.texts(css(".delay"))[0] == delay
  }
}
