import test_tabs { css, wait }
import ../helpers { NoSoundCard, open_deck, shades }
import ../state/speakers { SoundCard }

with test_tabs, SoundCard = NoSoundCard {}

test "a letter plays its key, which marks the tape in its color" {
  tab = open_deck()
  expect shades(tab, 285) == 0
  tab.key_down("f")
  wait(200ms)
  expect tab.texts(css(".key.down")) == ["F"] and shades(tab, 285) == 1
  tab.key_up("f")
  expect tab.count(css(".key.down")) == 0
}

test "the opening riff gives way to the first note, but one that was asked for plays on" {
  tab = open_deck()
  expect tab.attribute("Riff", "aria-pressed") == "true"
  tab.press("a")
  expect tab.attribute("Riff", "aria-pressed") == "false"
  tab.click("Riff")
  tab.press("a")
  expect tab.attribute("Riff", "aria-pressed") == "true"
}

test "the browser's own shortcuts play nothing" {
  tab = open_deck()
  tab.press("ctrl+f")
  wait(200ms)
  expect shades(tab, 285) == 0
}

test "fingers play chords and slides, and an interruption lifts them all" {
  tab = open_deck()
  keys = css("#keys")
  box = tab.bounding_box(keys)
  tab.finger_down(keys, box.width * 0.05, box.height * 0.8)
  tab.finger_down(keys, box.width * 0.4, box.height * 0.3, finger: 2)
  expect tab.texts(css(".key.down")) == ["A", "T"]
  tab.finger_move(keys, box.width * 0.25, box.height * 0.8)
  expect tab.texts(css(".key.down")) == ["D", "T"]
  tab.cancel_touch()
  expect tab.count(css(".key.down")) == 0
}

test "a note ends when its key does, though the voice has changed meanwhile" {
  tab = open_deck()
  tab.type("Feedback", "0")
  tab.key_down("f")
  tab.click("Siren")
  wait(2s)
  tab.key_up("f")
  wait(500ms)
  expect shades(tab, 285) > 0 and tab.attribute("Siren", "aria-pressed") == "true"
  tab.click("Fresh tape")
  wait(300ms)
  expect shades(tab, 285) == 0
}

test "a note that's held by a letter and by the mouse lasts until both let go" {
  tab = open_deck()
  tab.type("Feedback", "0")
  tab.key_down("f")
  tab.point_at(css("#keys"), tab.bounding_box(css("#keys")).width * 0.35, 100.0)
  tab.pointer_down()
  tab.pointer_up()
  wait(2s)
  tab.click("Fresh tape")
  wait(300ms)
  expect shades(tab, 285) == 1
}

test "a note's mark is drawn as far along as it has traveled, and a bell's is the longer" {
  (voice, is_still_ringing) = each(("Skank", false), ("Bell", true))
  tab = open_deck()
  tab.click(voice)
  tab.type("Feedback", "0")
  tab.click("Riff")
  wait(2s)
  tab.click("Fresh tape")
  tab.press("f")
  wait(1s)

  // The top of the loop starts at 225, and a second of tape is 496 long. Marks are 5 apart.
  path = tab.attribute(css("#deck [stroke='hsl(285 88% 74%)']"), "d") else panic("there's no mark")
  places = path.split('M').list().filter_map(line => line.cut(' ').0.to_float()).sorted()
  expect places[places.size - 1].is_near(721.0, 5.0)
  expect (places[0] < 231.0) == is_still_ringing
}
