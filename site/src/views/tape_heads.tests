import test_tabs { becomes_true, css }
import ../helpers { NoSoundCard, open_deck }
import ../state/speakers { SoundCard }

with test_tabs, SoundCard = NoSoundCard {}

test "a head follows a drag round to the far side, and stays where it's dropped" {
  tab = open_deck()
  tab.press("a")
  expect tab.texts(css(".delay")) == ["0.30 s", "0.75 s", "1.20 s"]
  tab.point_at(css("#deck"), 597.0, 35.0)
  tab.pointer_down()
  tab.point_at(css("#deck"), 975.0, 420.0)
  tab.pointer_up()
  tab.point_at(css("#deck"), 500.0, 420.0)
  expect tab.texts(css(".delay")) == ["0.30 s", "2.40 s", "1.20 s"]
}

test "the arrow keys move a head, but not onto the record head" {
  tab = open_deck()
  tab.press_in("Head 3", "right")
  for _ in 0..9 { tab.press_in("Head 1", "left") }
  expect tab.texts(css(".delay")) == ["0.10 s", "0.75 s", "1.25 s"]
}

test "two fingers move two heads, until they're interrupted" {
  tab = open_deck()
  tab.press("a")
  tab.finger_down(css("#deck"), 374.0, 35.0)
  tab.finger_down(css("#deck"), 820.0, 35.0, finger: 2)
  tab.finger_move(css("#deck"), 473.0, 35.0)
  tab.finger_move(css("#deck"), 721.0, 35.0, finger: 2)
  expect tab.texts(css(".delay")) == ["0.50 s", "0.75 s", "1.00 s"]
  expect tab.count(css(".held")) == 2
  tab.cancel_touch()
  expect tab.count(css(".held")) == 0
}
