import test_tabs { css, wait }
import ../helpers { NoSoundCard, open_deck, shades }
import ../state/speakers { SoundCard }

with test_tabs, SoundCard = NoSoundCard {}

test "a letter plays its key, which marks the tape in its color" {
  tab = open_deck()
  expect shades(tab, 285) == 0
  tab.key_down("f")
  wait(200ms)
  expect tab.texts(css(".key.down")) == ["F"] and shades(tab, 285) == 1
  tab.key_up("f")
  expect tab.count(css(".key.down")) == 0
}

test "the opening riff gives way to the first note, but one that was asked for plays on" {
  tab = open_deck()
  expect tab.attribute("Riff", "aria-pressed") == "true"
  tab.press("a")
  expect tab.attribute("Riff", "aria-pressed") == "false"
  tab.click("Riff")
  tab.press("a")
  expect tab.attribute("Riff", "aria-pressed") == "true"
}

test "the browser's own shortcuts play nothing" {
  tab = open_deck()
  tab.press("ctrl+f")
  wait(200ms)
  expect shades(tab, 285) == 0
}

test "fingers play chords and slides, and an interruption lifts them all" {
  tab = open_deck()
  keys = css("#keys")
  box = tab.bounding_box(keys)
  tab.finger_down(keys, box.width * 0.05, box.height * 0.8)
  tab.finger_down(keys, box.width * 0.4, box.height * 0.3, finger: 2)
  expect tab.texts(css(".key.down")) == ["A", "T"]
  tab.finger_move(keys, box.width * 0.25, box.height * 0.8)
  expect tab.texts(css(".key.down")) == ["D", "T"]
  tab.cancel_touch()
  expect tab.count(css(".key.down")) == 0
}
