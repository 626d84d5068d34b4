import test_tabs { css, role, wait }
import ../helpers { NoSoundCard, open_deck, shades, speed }
import ../state/speakers { SoundCard }

with test_tabs, SoundCard = NoSoundCard {}

test "each fader moves its own figure" {
  tab = open_deck()
  for i, label in ["Feedback", "Sustain", "Darkening", "Speed", "Wobble", "Volume"] {
    tab.type(label, "{45 + 5 * i}")
  }

  expect tab.texts(css(".fader span")) == ["45%", "50%", "55%", "60%", "65%", "70%"]
}

test "half speed doubles the heads' delays, and the motor switch stops the tape" {
  tab = open_deck()
  tab.type("Speed", "50")
  wait(2s)
  expect speed(tab) == 50 and tab.texts(css(".delay")) == ["0.60 s", "1.50 s", "2.40 s"]
  tab.click("Motor")
  wait(2s)
  expect speed(tab) == 0
}

test "runaway feedback fills the meter and is reined in, until it's turned down" {
  set_time_limit(2m)
  tab = open_deck()
  expect tab.texts(css("#limiter")) == ["AT REST"] and 10 < tab.count(css(".bar.lit")) < 18
  tab.type("Feedback", "130")
  wait(5s)
  expect tab.texts(css("#limiter")) == ["REINING IN"] and tab.count(css(".bar.lit")) == 20
  for _ in 0..10 {
    wait(100ms)
    expect tab.texts(css("#limiter")) == ["REINING IN"]
  }

  tab.click("Riff")
  tab.type("Feedback", "0")
  tab.type("Sustain", "0")
  wait(8s)
  expect tab.texts(css("#limiter")) == ["AT REST"] and tab.count(css(".bar.lit")) == 0
}

test "with Record off, a note leaves no mark" {
  tab = open_deck()
  tab.click("Record")
  wait(100ms)
  tab.press("f")
  wait(500ms)
  expect shades(tab, 285) == 0 and tab.is_visible(css(".record.muted-head"))
}

test "heads are muted one by one, and just one is fed back" {
  tab = open_deck()
  tab.click("Listen to head 2")
  tab.click("Feed back head 3")
  expect tab.texts(css("[aria-label=Echo] [aria-pressed=true]")) == ["1", "3", "3"]
  expect tab.texts(css(".muted-head .name")) == ["2"]
}

test "tabbing to Feedback shows its warning" {
  tab = open_deck()
  tab.press_in("Feed back head 3", "tab")
  wait(500ms)
  expect tab.is_focused("Feedback") and tab.has_text(role(:tooltip), "it can run away")
}
