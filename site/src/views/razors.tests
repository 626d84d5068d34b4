import test_tabs { css }
import ../helpers { NoSoundCard, open_deck }
import ../state/speakers { SoundCard }

with test_tabs, SoundCard = NoSoundCard {}

test "the blades move by dragging and by keys, and the mat shows what's between them" {
  tab = open_deck()
  tab.press_in("Second blade", "right")
  tab.point_at(css("#deck"), 896.0, 300.0)
  tab.pointer_down()
  tab.point_at(css("#deck"), 975.0, 300.0)
  tab.pointer_up()
  expect tab.attribute("First blade", "aria-valuetext") == "2.40 s after the record head"
  expect tab.attribute(css(".mat"), "stroke-dasharray") == "0 76800 45120 153600"
}
