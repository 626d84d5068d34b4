import test_tabs { css, open_tab, role, wait }
import ./helpers { NoSoundCard, open_deck }

with test_tabs, SoundCard = NoSoundCard {}

test "the page opens with marks on the tape, and they travel" {
  tab = open_tab("/")
  wait(100ms)
  expect tab.count(css("#deck .marks path")) > 5
  before = tab.attribute(css("#deck .marks path:first-child"), "d")
  wait(100ms)
  expect tab.attribute(css("#deck .marks path:first-child"), "d") != before
}

test "the tape and the keys are in view together, on a phone, a tablet and a laptop" {
  set_time_limit(2m)
  tab = open_deck()
  tab.click("Cut")
  for (width, height) in [(360, 740), (768, 1024), (1366, 650), (1280, 800)] {
    tab.resize(width, height)
    keys = tab.bounding_box(css("#keys"))
    expect not tab.overflows_horizontally(css("html")) and keys.y + keys.height <= F64(height)
  }
}

test "every tip on the page is shown by tabbing through it" {
  set_time_limit(2m)
  tab = open_deck()
  var tips = Set<Text>()
  for _ in 0..tab.count(css("button, input, [tabindex]")) {
    tab.press("tab")
    wait(400ms)
    for tip in tab.texts(role(:tooltip)) { tips.add(tip) }
  }

  expect tips.size == tab.count(css("[data-tip]")) - tab.count(css("[data-tip] [data-tip]"))
}

test "the page survives being used at random" {
  set_time_limit(5m)
  open_deck().run_random_steps(40)
}
