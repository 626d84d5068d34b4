import test_tabs { css, role }
import ../helpers { NoSoundCard, lap, open_deck, open_stopped_deck }
import ./speakers { SoundCard }

with test_tabs, SoundCard = NoSoundCard {}

test "X, C and V cut, flip and splice, and a held key flips only once" {
  tab = open_deck()
  tab.press("x")
  tab.key_down("c")
  tab.key_repeat("c")
  tab.key_up("c")
  expect tab.has_text(role(:status), "1.20 s of tape, flipped.")
  tab.press("v")
  expect lap(tab) == "4.80 s"
}

test "a held Z flips once, and plays no note" {
  tab = open_stopped_deck()
  tab.key_down("z")
  once = tab.attribute(css("#deck .flipped"), "d")
  for _ in 0..3 {
    tab.key_repeat("z")
    expect tab.attribute(css("#deck .flipped"), "d") == once and tab.count(css(".key.down")) == 0
  }

  expect once != ""
}

test "keys that come out of order, or twice, lose no tape" {
  tab = open_deck()
  for letter in ["c", "v", "b", "x", "x"] { tab.press(letter) }
  expect tab.has_text(role(:status), "1.20 s of tape, just as it was cut.")
  for letter in ["b", "v"] { tab.press(letter) }
  expect lap(tab) == "4.80 s"
}

test "the number keys work the switches" {
  (digit, switch) = each(("2", "Listen to head 2"), ("8", "Motor"), ("9", "Record"), ("0", "Riff"))
  tab = open_deck()
  tab.press(digit)
  expect tab.attribute(switch, "aria-pressed") == "false"
}

test "X cuts while Shift is down to hold <" {
  tab = open_deck()
  tab.key_down("shift")
  tab.key_down(",")
  tab.press("x")
  expect lap(tab) == "3.60 s"
}

test "Help lists the shortcuts, and leaves no note stuck" {
  tab = open_deck()
  tab.key_down("a")
  tab.click("Help")
  tab.key_up("a")
  expect tab.has_text(role(:dialog), "Flip the offcut")
  expect tab.has_text(css("dl.shortcuts"), "Flip in place")
  expect tab.has_text(role(:dialog), "Z is the quick way to a swell.")
  for idea in ["Flip it back.", "Let a splice heal.", "Use both hands.", "on a US keyboard"] {
    expect tab.has_text(role(:dialog), idea)
  }

  tab.click("Back to the tape")
  expect tab.count(role(:dialog)) == 0 and tab.count(css(".key.down")) == 0
}

test "keys still work after a click has disabled the button that had the focus" {
  tab = open_deck()
  tab.tap("Cut")
  tab.press("c")
  expect tab.has_text(role(:status), "flipped")
}
