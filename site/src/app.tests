import test_tabs { css, open_tab, role, wait }
import ./helpers { NoSoundCard, SimulatedSoundCard, marks_drawn, open_deck }
import ./machine/listening { peak, samples_in }

with test_tabs, SoundCard = NoSoundCard {}

test "the page opens with marks on the tape, and they travel" {
  tab = open_tab("/")
  wait(100ms)
  expect tab.count(css("#deck .marks path")) > 5
  before = tab.attribute(css("#deck .marks path:first-child"), "d")
  wait(100ms)
  expect tab.attribute(css("#deck .marks path:first-child"), "d") != before
}

test "README.md's first session saves a backward swell" with SoundCard = SimulatedSoundCard {} {
  set_time_limit(5m)
  tab = open_tab("/")
  tab.set_frame_rate(10)
  for button in ["Turn the sound on", "Riff", "Fresh tape", "Skank"] {
    tab.click(button)
    wait(1s)
  }

  tab.press("h")
  wait(3500ms)
  tab.press("z")
  expect marks_drawn(tab, "flipped") == 119
  wait(5s)
  for _ in 0..2 { tab.press("7") }
  wait(2100ms)
  tab.click("Save take 1")
  wait(100ms)
  [file] = tab.downloads() else panic("one file was saved")
  expect file.name == "take-1.wav"

  // The note is 0.25 s into the take. Head 1 plays it backward 5.78 s later, after its repeats.
  left = file.body[44..].chunks(4).list().filter_map(it => it.le16(0)).map(it => F64(i16.wrap(it)))
  swell = [5150ms, 5450ms, 5750ms].map(from => peak(left[samples_in(from)..][..samples_in(300ms)]))
  expect 0.0 < 1.5 * swell[0] < swell[1] and 1.5 * swell[1] < swell[2] and swell[2] > 3000.0
  expect 2.0 * peak(left[samples_in(5850ms)..samples_in(5900ms)]) < swell[2]
}

test "the tape and the keys are in view together, on a phone, a tablet and a laptop" {
  set_time_limit(2m)
  tab = open_deck()
  tab.click("Cut")
  for (width, height) in [(360, 740), (768, 1024), (1366, 650), (1280, 800)] {
    tab.resize(width, height)
    keys = tab.bounding_box(css("#keys"))
    expect not tab.overflows_horizontally(css("html")) and keys.y + keys.height <= F64(height)
  }
}

test "every tip on the page is shown by tabbing through it" {
  set_time_limit(2m)
  tab = open_deck()
  var tips = Set<Text>()
  for _ in 0..tab.count(css("button, input, [tabindex]")) {
    tab.press("tab")
    wait(400ms)
    for tip in tab.texts(role(:tooltip)) { tips.add(tip) }
  }

  expect tips.size == tab.count(css("[data-tip]")) - tab.count(css("[data-tip] [data-tip]"))
}

test "the page survives being used at random" {
  set_time_limit(5m)
  open_deck().run_random_steps(40)
}
