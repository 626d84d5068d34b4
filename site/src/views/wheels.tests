import test_tabs { BrowserTab, css, wait }
import ../helpers { NoSoundCard, hold_reel, open_deck, shades, speed }
import ../state/speakers { SoundCard }

with test_tabs, SoundCard = NoSoundCard {}

fn angle(tab: BrowserTab) -> F64? {
  rotation = try tab.attribute(css(".reel > g"), "transform")
  rotation.replace("rotate(", "").replace(")", "").to_float()
}

test "holding the reel stops the tape, and dragging turns it as far as the pointer goes" {
  tab = open_deck()
  tab.point_at(css("#deck"), 275.0, 175.0)
  tab.pointer_down()
  wait(2s)
  expect speed(tab) == 0

  // This is a quarter turn backward, across the top.
  before = angle(tab) else panic("the reel has an angle")
  tab.point_at(css("#deck"), 175.0, 175.0)
  wait(100ms)
  expect speed(tab) < 0
  wait(1s)
  after = angle(tab) else panic("the reel has an angle")
  expect (before - after).floor_mod(360.0).is_near(90.0, 1.0)

  tab.pointer_up()
  wait(1s)
  expect speed(tab) == 100
}

test "an interrupted touch lets the reel go" {
  tab = open_deck()
  hold_reel(tab)
  wait(1s)
  expect speed(tab) == 0
  tab.cancel_touch()
  wait(2s)
  expect speed(tab) == 100
}

test "< brakes and > pushes, and the later of the two wins" {
  tab = open_deck()
  tab.key_down(",")
  wait(2s)
  expect speed(tab) == 50
  tab.key_down(".")
  wait(2s)
  expect 149 <= speed(tab) <= 151  // The wobble is over half a percent at this speed.
  tab.key_up(".")
  wait(2s)
  expect speed(tab) == 50
  tab.key_up(",")
  wait(2s)
  expect speed(tab) == 100
}

test "holding the reel pauses recording, which the deck shows, and leaves the switch on" {
  tab = open_deck()
  tab.point_at(css("#deck"), 275.0, 175.0)
  tab.pointer_down()
  wait(100ms)
  tab.press("f")
  tab.point_at(css("#deck"), 275.0, 275.0)
  wait(1s)
  expect tab.is_visible("PAUSED") and shades(tab, 285) == 0
  expect tab.attribute("Record", "aria-pressed") == "true"

  tab.pointer_up()
  wait(1s)
  tab.press("f")
  wait(200ms)
  expect not tab.is_visible("PAUSED") and shades(tab, 285) == 1
}

test "< and > record unless the tape runs backward, and only Record that's on can be paused" {
  (key, switches, is_paused, marks) = each(
    (",", "", false, 1),
    (".", "", false, 1),
    (".", "8", false, 1),
    (",", "8", true, 0),
    (",", "89", false, 0),
  )
  tab = open_deck()
  for switch in switches.chars { tab.press("{switch}") }
  tab.key_down(key)
  wait(1s)
  tab.press("f")
  wait(100ms)
  expect tab.is_visible("PAUSED") == is_paused and shades(tab, 285) == marks
}
