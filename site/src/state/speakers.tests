// A page test never runs the audio thread, so test/sound.mjs is what listens to the page.
import test_tabs { becomes_true, open_tab, role }
import ../helpers { NoSoundCard }

test "the sound comes on at a click" with test_tabs {
  tab = open_tab("/")
  tab.click("Turn the sound on")
  expect becomes_true(1m, () => not tab.is_visible("Turn the sound on"))
  expect tab.count(role(:alert)) == 0
}

test "a browser that has no sound says so" with test_tabs, SoundCard = NoSoundCard {} {
  tab = open_tab("/")
  tab.press("a")
  expect tab.has_text(role(:alert), "the tape runs in silence")
}
