import test_tabs { BrowserTab, css, role, wait }
import ../helpers { NoSoundCard, open_deck, open_stopped_deck, saved_samples }
import ../state/speakers { SoundCard }

with test_tabs, SoundCard = NoSoundCard {}

fn lap(tab: BrowserTab) -> Text { tab.texts(css("#lap"))[0] }

fn idler_x(tab: BrowserTab) -> Text? {
  place = try tab.attribute(css(".idler"), "transform")
  x = try place.replace("translate(", "").cut(' ').0.to_float()
  x.to_fixed(0)
}

// How many marks' worth of the loop are drawn in this way.
fn marks_drawn(tab: BrowserTab, way: Str) -> Int? {
  tab.attribute(css("#deck .{way}"), "d").map(path => path.bytes.count(c => c == 'M'))
}

test "a stretch is cut, flipped and spliced back" {
  tab = open_deck()
  expect tab.texts(role(:status)) == ["Cut takes out the 1.20 s between the blue blades."]
  expect lap(tab) == "4.80 s" and tab.is_disabled("Flip") and tab.is_disabled("Splice back")

  tab.click("Cut")
  expect lap(tab) == "3.60 s" and tab.is_disabled("Cut")
  tab.click("Flip")
  expect tab.has_text(role(:status), "1.20 s of tape, flipped.")

  tab.click(each("Splice back", "Splice at blade"))
  expect lap(tab) == "4.80 s" and tab.count(css("#offcut")) == 0
  expect marks_drawn(tab, "flipped") == 119
}

test "splicing back leaves no join, and splicing elsewhere leaves three" {
  (button, joins) = each(("Splice back", 0), ("Splice at blade", 3))
  tab = open_deck()
  tab.click("Cut")
  wait(1s)
  expect marks_drawn(tab, "splices") == 1
  tab.click(button)
  expect marks_drawn(tab, "splices") == joins
}

test "splicing back leaves two joins, if the loop has been recorded over meanwhile" {
  (is_recording, joins) = each((true, 2), (false, 0))
  tab = open_deck()
  tab.click("Cut")
  if not is_recording { tab.click("Record") }
  wait(2s)
  tab.click("Splice back")

  // With no offcut, these add none and take none away.
  for letter in ["b", "v"] { tab.press(letter) }
  expect marks_drawn(tab, "splices") == joins
}

test "flipping twice draws the offcut just as it was" {
  tab = open_deck()
  stroke = css("#offcut .marks path:first-child")
  tab.click("Cut")
  expect tab.attribute(css("#offcut .splices"), "d") == ""
  before = tab.attribute(stroke, "d")
  tab.click("Flip")
  expect tab.attribute(stroke, "d") != before
  tab.click("Flip")
  expect tab.attribute(stroke, "d") == before and tab.has_text(role(:status), "just as it was cut")
}

test "two flips restore every sample, though the player plays and fiddles between them" {
  set_time_limit(2m)
  tab = open_stopped_deck()
  for step in ["Cut", "Splice back"] { tab.click(step) }
  before = saved_samples(tab)

  for step in ["Cut", "Flip"] { tab.click(step) }
  for letter in ["a", "2", "x"] { tab.press(letter) }
  for part in ["Head 1", "First blade"] { tab.press_in(part, "right") }
  for button in ["Bell", "Feed back head 3", "Save loop", "Help", "Back to the tape"] {
    tab.click(button)
  }

  tab.type("Feedback", "130")
  wait(1s)
  for step in ["Flip", "Splice back"] { tab.click(step) }
  expect saved_samples(tab) == before
  expect before[115_200..].reversed() != before[115_200..]
}

test "a short loop refuses a long cut, and fresh tape starts over" {
  tab = open_deck()
  tab.click("Riff")
  for _ in 0..2 {
    tab.click("Cut")
    tab.click("Throw away")
  }

  expect lap(tab) == "2.70 s" and tab.is_disabled("Cut")
  expect tab.has_text(role(:status), "The loop is too short to cut.")
  tab.click("Fresh tape")
  expect lap(tab) == "4.80 s" and tab.is_enabled("Cut") and tab.count(css(".marks path")) == 0
}

test "a cut moves the idler and any head that's in the way, and a splice moves them back" {
  tab = open_deck()
  for _ in 0..56 { tab.press_in("Head 3", "right") }
  tab.click("Cut")
  wait(500ms)
  expect idler_x(tab) == "678"
  expect tab.texts(css(".delay")) == ["0.30 s", "0.75 s", "3.50 s"]
  tab.click("Splice back")
  wait(500ms)
  expect idler_x(tab) == "975"
  expect tab.texts(css(".delay")) == ["0.30 s", "0.75 s", "4.00 s"]
}

fn widen_blades(tab: BrowserTab) {
  for _ in 0..18 { tab.press_in("Second blade", "right") }
}

test "the block says to move the blades closer only if that would help" {
  tab = open_deck()
  is_shortest = each(true, false)
  if is_shortest { widen_blades(tab) }
  for step in ["Cut", "Throw away"] { tab.click(step) }
  widen_blades(tab)
  expect lap(tab) == if is_shortest { "2.74 s" } else { "3.60 s" }
  expect tab.has_text(css(".groove"), "Move the blades closer") != is_shortest
  expect tab.has_text(css(".groove"), "The loop is too short to cut.") == is_shortest
}

test "on every loop near the shortest, the block's advice says whether the blades can find a cut" {
  set_time_limit(5m)
  tab = open_deck()
  for _ in 0..each(14..19) { tab.press_in("Second blade", "right") }
  for step in ["Cut", "Throw away"] { tab.click(step) }
  is_advised = tab.has_text(css(".groove"), "Move the blades closer")

  // This closes the blades up, and then pushes them along the loop together.
  var can_cut = false
  for _ in 0..40 {
    tab.press_in("Second blade", "left")
    can_cut = can_cut or tab.is_enabled("Cut")
  }

  expect is_advised == can_cut
}
