import test_tabs { BoundingBox, BrowserTab, css, open_tab, role, wait }
import ../helpers {
  NoSoundCard, SimulatedSoundCard, hold_reel, lap, open_deck, saved_samples, speed,
  tap_with_second_finger,
}
import ../state/speakers { SoundCard }

with test_tabs, SoundCard = SimulatedSoundCard {}

fn make_take(tab: BrowserTab) {
  for _ in 0..2 { tab.press("7") }
  wait(2100ms)
}

fn shelved(tab: BrowserTab) -> List<Text> { tab.texts(css(".kept h2")) }

fn advice_on(tab: BrowserTab) -> Text { tab.texts(css("#take-advice"))[0] }

test "lengths are in minutes and seconds" {
  expect [0, 8000, 223_840, 1_919_000, 9_536_000].map(clock)
    == ["0:00.0", "0:00.3", "0:07.0", "1:00.0", "4:58.0"]
}

test "on a page that has just opened, 7 turns the sound on and starts a take of the riff" {
  set_time_limit(2m)
  tab = open_tab("/")
  tab.set_frame_rate(10)
  wait(1s)
  expect tab.is_visible("Turn the sound on") and tab.count(css(".takes .vacant")) == 3
  if each(true, false) { tab.press("7") } else { tab.click("Take") }
  wait(3s)
  expect not tab.is_visible("Turn the sound on") and tab.attribute("Take", "aria-pressed") == "true"
  expect tab.texts(role(:timer)) == ["0:03.0"]

  tab.click("Take")
  wait(1s)
  expect advice_on(tab) == "The take is ringing out." and shelved(tab) == []
  wait(1s)
  expect shelved(tab) == ["Take 1"] and tab.texts(css(".kept .length")) == ["0:05.0"]
  expect tab.count(role(:timer)) == 0 and tab.count(css(".takes .vacant")) == 2
  expect tab.attribute("Take", "aria-pressed") == "false"
  expect tab.attribute("Record", "aria-pressed") == "true"
}

test "a take's picture has a bar for each peak, and a thin line for silence" {
  expect picture_of([16_384, 4096, 0]) == "M0.5 -1.00V1.00M1.5 -0.50V0.50M2.5 -0.03V0.03"
}

test "the page says when nothing was heard, and when the shelf is full" {
  set_time_limit(3m)
  tab = open_deck()
  tab.type("Volume", "0")
  wait(12s)
  make_take(tab)
  expect advice_on(tab) == "Nothing was heard, so that take wasn't kept." and shelved(tab) == []

  tab.type("Volume", "80")
  for _ in 0..3 { make_take(tab) }
  tab.press("7")
  expect advice_on(tab) == "The shelf is full. Discard a take to make another."
  expect shelved(tab) == ["Take 1", "Take 2", "Take 3"] and tab.count(role(:timer)) == 0
}

test "Take is disabled where there can be no sound, and says why" with SoundCard = NoSoundCard {} {
  tab = open_tab("/")
  expect tab.is_disabled("Take")
  tab.press("7")
  expect advice_on(tab) == "Takes need sound, and this browser won't make any."
  expect tab.is_disabled("Take") and tab.count(role(:timer)) == 0
}

test "a take is saved in stereo at 32,000 samples a second, whatever Speed was, and stays" {
  set_time_limit(2m)
  tab = open_deck()
  tab.type("Speed", "150")
  for _ in 0..2 { make_take(tab) }
  tab.click("Save take 2")
  wait(100ms)
  expect tab.texts(css(".kept .state")) == ["Not saved", "Saved"]
  expect tab.texts(css(".kept .length")) == ["0:02.0", "0:04.1"]

  [file] = tab.downloads() else panic("one file was saved")
  expect file.name == "take-2.wav" and file.body.size == 44 + 131_200 * 4
  expect file.body.le16(22) == 2 and file.body.le32(24) == 32_000 and file.body.le16(34) == 16
  expect file.body.le32(40) == 131_200 * 4 and file.body[44..].any(byte => byte != 0)
}

type Stage = empty | running | unsaved | saved

test "leaving asks first while a take is running or unsaved, and a reload keeps nothing" {
  set_time_limit(2m)
  stage = each(Stage.all)
  tab = open_deck()
  if stage is :running { tab.press("7") }
  if stage is :unsaved | :saved { make_take(tab) }
  if stage is :saved { tab.click("Save take 1") }
  wait(100ms)
  tab.reload()
  expect tab.browser_messages().has("Leave site?") == (stage is :running | :unsaved)
  expect shelved(tab) == [] and tab.count(role(:timer)) == 0
}

fn open_full_shelf() -> BrowserTab {
  tab = open_deck()
  for _ in 0..3 { make_take(tab) }
  tab
}

fn saved_take(tab: BrowserTab, number: Int) -> List<u8> {
  tab.click("Save take {number}")
  wait(100ms)
  tab.downloads().last()?.body else panic("nothing was saved")
}

test "a double click discards one take, and its Undo and the tape's work in either order" {
  set_time_limit(5m)
  tab = open_full_shelf()
  for switch in ["Record", "Motor"] { tab.click(switch) }
  wait(3s)
  (tape, second) = (saved_samples(tab), saved_take(tab, 2))
  tab.click("Fresh tape")
  wait(100ms)
  tab.double_click("Discard take 2")
  for key in ["space", "enter"] { tab.press(key) }
  expect shelved(tab) == ["Take 1", "Take 3"]
  expect tab.is_visible("Tape discarded") and tab.is_visible("Take 2 discarded")

  undos = ["Undo", "Undo discarding take 2"].list()
  for undo in each(undos, undos.reversed()) { tab.click(undo) }
  wait(100ms)
  expect shelved(tab) == ["Take 1", "Take 2", "Take 3"]
  expect tab.texts(css(".kept .state")) == ["Not saved", "Saved", "Not saved"]
  expect saved_samples(tab) == tape and saved_take(tab, 2) == second

  tab.click("Discard take 2")
  tab.click("Fresh tape")
  wait(100ms)
  expect tab.is_visible("Take 2 discarded")
  make_take(tab)
  expect not tab.is_visible("Take 2 discarded") and tab.is_visible("Tape discarded")
  expect shelved(tab) == ["Take 1", "Take 3", "Take 4"]
}

test "a take's Undo is offered for 30 seconds from the last Discard, and undoes only that" {
  set_time_limit(5m)
  tab = open_full_shelf()
  tab.set_frame_rate(1)
  tab.click("Discard take 3")
  wait(5s)
  tab.click("Discard take 1")
  wait(29_900ms)
  expect tab.texts(css(".discarded p")) == ["Take 1 discarded"]
  is_late = each(true, false)
  if is_late { wait(100ms) } else { tab.click("Undo discarding take 1") }
  expect tab.count(css(".discarded")) == 0
  expect shelved(tab).join(", ") == if is_late { "Take 2" } else { "Take 1, Take 2" }
}

test "a double tap or a held Enter discards one take, though another moves into its place" {
  set_time_limit(5m)
  tab = open_full_shelf()
  tab.click("Discard take 1")
  if each(true, false) {
    place = tab.bounding_box("Discard take 2")
    tab.tap("Discard take 2")
    expect tab.bounding_box("Discard take 3") == place
    tab.tap("Discard take 3")
  } else {
    tab.press_in("Save take 2", "tab")
    tab.key_down("enter")
    tab.key_repeat("enter")
    tab.key_up("enter")
    tab.press("space")
  }

  expect shelved(tab) == ["Take 3"] and tab.is_visible("Take 2 discarded")
}

test "a second finger's double tap discards one take, though another moves into its place" {
  set_time_limit(5m)
  tab = open_full_shelf()
  tab.click("Discard take 1")
  hold_reel(tab)
  for button in ["Discard take 2", "Discard take 3"] { tap_with_second_finger(tab, button) }
  expect shelved(tab) == ["Take 3"] and tab.is_visible("Take 2 discarded")
}

fn is_playing(tab: BrowserTab) -> Bool { tab.is_visible("Stop take 1") }

test "Listen shows how far it has got, with the tape still, and ends by itself or on Stop" {
  set_time_limit(3m)
  tab = open_deck()
  for _ in 0..2 { make_take(tab) }
  tab.click("Listen to take 2")
  wait(1s)
  expect tab.texts(css(".kept .length")) == ["0:02.0", "0:01.0 / 0:04.1"]
  expect advice_on(tab) == "You're hearing take 2, while the tape waits." and speed(tab) == 0
  expect tab.attribute(css(".kept rect"), "width")?.starts_with("13.") == true
  tape = saved_samples(tab)

  tab.click("Listen to take 1")
  wait(1900ms)
  expect tab.texts(css(".kept .length")) == ["0:01.9 / 0:02.0", "0:04.1"]
  expect saved_samples(tab) == tape and tab.attribute("Riff", "aria-pressed") == "true"
  if each(true, false) { tab.click("Stop take 1") } else { wait(200ms) }
  expect not is_playing(tab) and tab.count(css(".kept rect")) == 0
  wait(100ms)
  expect speed(tab) > 90 and saved_samples(tab) != tape
}

test "every control of the instrument but Volume ends listening, and then acts as usual" {
  set_time_limit(5m)
  tab = open_deck()
  make_take(tab)
  buttons = [
    "Bell", "Bell", "Feed back head 1", "Listen to head 2", "Motor", "Record", "Riff",
    "Flip in place", "Cut", "Flip", "Throw away", "Undo", "Splice back", "Fresh tape",
  ]
  for i, step in buttons.list() + ["Wobble", "Head 1", "First blade", "a", ",", "7"] {
    tab.press_in("Listen to take 1", "enter")
    tab.type("Volume", "{5 * i}")
    wait(100ms)
    expect is_playing(tab)
    match step {
      "Wobble" => tab.type(step, "50")
      "Head 1" | "First blade" => tab.press_in(step, "right")
      "a" | "," | "7" => tab.press(step)
      else => tab.press_in(step, "enter")
    }

    expect not is_playing(tab)
    wait(100ms)
    if step == "Cut" { expect lap(tab) == "3.60 s" }
  }

  expect tab.count(role(:timer)) == 1 and tab.is_disabled("Listen to take 1")
}

test "Z leaves a take running, and ends listening before it flips" {
  set_time_limit(2m)
  tab = open_deck()
  flipped = css("#deck .flipped")
  for key in ["7", "z"] { tab.press(key) }
  wait(200ms)
  expect tab.count(role(:timer)) == 1 and tab.attribute(flipped, "d") != ""
  tab.press("7")
  wait(2100ms)

  for step in ["Fresh tape", "Listen to take 1"] { tab.click(step) }
  wait(200ms)
  expect is_playing(tab) and tab.attribute(flipped, "d") == ""
  tab.press("z")
  expect not is_playing(tab) and tab.attribute(flipped, "d") != ""
}

test "taking hold of a head, a blade or the reel ends listening, even before it's moved" {
  set_time_limit(3m)
  tab = open_deck()
  make_take(tab)
  for (x, y) in [(374.0, 35.0), (301.0, 292.0), (275.0, 175.0)] {
    tab.click("Listen to take 1")
    tab.point_at(css("#deck"), x, y)
    expect is_playing(tab)
    tab.pointer_down()
    expect not is_playing(tab)
    tab.pointer_up()
  }
}

test "Help and saving don't end listening, and Discard does" {
  set_time_limit(2m)
  tab = open_deck()
  make_take(tab)
  for step in ["Listen to take 1", "Help", "Back to the tape", "Save take 1"] { tab.click(step) }
  wait(200ms)
  expect is_playing(tab) and speed(tab) == 0
  tab.click("Discard take 1")
  wait(200ms)
  expect speed(tab) > 90
}

// What the shelf's parts overlap, or stick out of.
fn clashes(tab: BrowserTab) -> Int {
  panel = tab.bounding_box(css(".takes"))
  parts = tab.bounding_boxes(css(".takes :is(button, p, h2, .length, .state, svg[role=img])"))
  others = tab.bounding_boxes(css(".plate, .block, .console"))
  parts.count(part => {
    is_inside = panel.x <= part.x
      and part.x + part.width <= panel.x + panel.width
      and panel.y <= part.y
      and part.y + part.height <= panel.y + panel.height
    not is_inside or (parts + others).count(other => other.overlaps(part)) > 1
  })
}

test "nothing moves or overlaps as takes come and go, and a laptop needn't scroll" {
  set_time_limit(5m)
  width = each(1280, 800, 390)
  tab = open_deck()
  tab.resize(width, 800)
  fixed = css("main, #deck, #keys, .takes li")
  before = tab.bounding_boxes(fixed)
  for step in [
    "7", "7", "7", "7", "7", "7", "7", "Fresh tape", "Discard take 2", "Listen to take 3",
  ] {
    if step == "7" { tab.press(step) } else { tab.press_in(step, "enter") }
    wait(if advice_on(tab) == "The take is ringing out." { 2100ms } else { 200ms })

    // The page may have been scrolled to a button.
    now = tab.bounding_boxes(fixed)
    expect now.map(box => BoundingBox { ..box, y: box.y - now[0].y }) == before
    expect clashes(tab) == 0 and not tab.overflows_horizontally(css("html"))
    if width == 1280 { expect now[0].y == 0.0 and now[0].height <= 800.0 }
  }

  expect tab.is_visible("Take 2 discarded") and tab.is_visible("Stop take 3")
  (masthead, offer) = (tab.bounding_box(css("header")), tab.bounding_box(css(".toast")))
  expect masthead.y < offer.y + offer.height / 2.0 < masthead.y + masthead.height
}

test "Help explains takes, and lists their key" {
  tab = open_deck()
  tab.click("Help")
  expect tab.has_text(role(:dialog), "It starts 10 seconds before you press it")
  expect tab.has_text(role(:dialog), "Start or end a take")
}
