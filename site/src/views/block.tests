import test_tabs { BrowserTab, css, role, wait }
import ../helpers {
  NoSoundCard, is_same_lap, lap, marks_drawn, open_deck, open_stopped_deck, record_drone_and_stop,
  saved_samples, undipped,
}
import ../state/speakers { SoundCard }

with test_tabs, SoundCard = NoSoundCard {}

fn idler_x(tab: BrowserTab) -> Text? {
  place = try tab.attribute(css(".idler"), "transform")
  x = try place.replace("translate(", "").cut(' ').0.to_float()
  x.to_fixed(0)
}

test "a stretch is cut, flipped and spliced back" {
  tab = open_deck()
  expect tab.texts(role(:status)) == ["Cut takes out the 1.20 s between the blue blades."]
  expect lap(tab) == "4.80 s" and tab.is_disabled("Flip") and tab.is_disabled("Splice back")

  tab.click("Cut")
  expect lap(tab) == "3.60 s" and tab.is_disabled("Cut")
  tab.click("Flip")
  expect tab.has_text(role(:status), "1.20 s of tape, flipped.")

  tab.click(each("Splice back", "Splice at blade"))
  expect lap(tab) == "4.80 s" and tab.count(css("#offcut")) == 0
  expect marks_drawn(tab, "flipped") == 119
}

test "splicing back leaves no join, and splicing elsewhere leaves three" {
  (button, joins) = each(("Splice back", 0), ("Splice at blade", 3))
  tab = open_deck()
  tab.click("Cut")
  wait(1s)
  expect marks_drawn(tab, "splices") == 1
  tab.click(button)
  expect marks_drawn(tab, "splices") == joins
}

test "splicing back leaves two joins, if the loop has been recorded over meanwhile" {
  (is_recording, joins) = each((true, 2), (false, 0))
  tab = open_deck()
  tab.click("Cut")
  if not is_recording { tab.click("Record") }
  wait(2s)
  tab.click("Splice back")

  // With no offcut, these add none and take none away.
  for letter in ["b", "v"] { tab.press(letter) }
  expect marks_drawn(tab, "splices") == joins
}

test "splices that are recorded over are no longer drawn, and flipped tape is still blue" {
  set_time_limit(2m)
  tab = open_deck()
  tab.press("z")
  expect marks_drawn(tab, "splices") == 2
  wait(10s)
  expect marks_drawn(tab, "splices") == 0 and marks_drawn(tab, "flipped") == 120
}

test "flipping twice draws the offcut just as it was" {
  tab = open_deck()
  stroke = css("#offcut .marks path:first-child")
  tab.click("Cut")
  expect tab.attribute(css("#offcut .splices"), "d") == ""
  before = tab.attribute(stroke, "d")
  tab.click("Flip")
  expect tab.attribute(stroke, "d") != before
  tab.click("Flip")
  expect tab.attribute(stroke, "d") == before and tab.has_text(role(:status), "just as it was cut")
}

test "two flips restore every sample, though the player plays and fiddles between them" {
  set_time_limit(2m)
  tab = open_stopped_deck()
  for step in ["Cut", "Splice back"] { tab.click(step) }
  before = saved_samples(tab)

  for step in ["Cut", "Flip"] { tab.click(step) }
  for letter in ["a", "2", "x"] { tab.press(letter) }
  for part in ["Head 1", "First blade"] { tab.press_in(part, "right") }
  for button in ["Bell", "Feed back head 3", "Save loop", "Help", "Back to the tape"] {
    tab.click(button)
  }

  tab.type("Feedback", "130")
  wait(1s)
  for step in ["Flip", "Splice back"] { tab.click(step) }
  expect saved_samples(tab) == before
  expect before[115_200..].reversed() != before[115_200..]
}

test "a short loop refuses a long cut, and fresh tape starts over" {
  tab = open_deck()
  tab.click("Riff")
  for _ in 0..2 {
    tab.click("Cut")
    tab.click("Throw away")
  }

  expect lap(tab) == "2.70 s" and tab.is_disabled("Cut")
  expect tab.has_text(role(:status), "The loop is too short to cut.")
  tab.click("Fresh tape")
  expect lap(tab) == "4.80 s" and tab.is_enabled("Cut") and tab.count(css(".marks path")) == 0
}

test "Z turns just what's between the blades, and saves the lap that X, C and V would" {
  set_time_limit(3m)
  tab = open_stopped_deck()
  for letter in ["x", "v"] { tab.press(letter) }
  before = saved_samples(tab)
  always(
    () => lap(tab) == "4.80 s",
    () => {
      tab.press("z")
      wait(500ms)
    },
  )

  after = saved_samples(tab)
  expect after != before and undipped(after[..115_200]) == undipped(before[..115_200])
  expect undipped(after[115_200..]) == undipped(before[115_200..]).reversed()
  expect marks_drawn(tab, "flipped") == 119 and marks_drawn(tab, "splices") == 2
  expect blade_places(tab) == ["81920", "120320"]

  tab.press("z")
  expect undipped(saved_samples(tab)[115_200..]) == undipped(before[115_200..])
  expect marks_drawn(tab, "flipped") == 0

  other = open_stopped_deck()
  for letter in ["x", "c", "v"] { other.press(letter) }
  expect saved_samples(other) == after
}

test "two flips of still tape leave no trace, either way, and three leave what one does" {
  set_time_limit(5m)
  tab = open_deck()
  for step in ["Riff", "Fresh tape"] { tab.click(step) }
  record_drone_and_stop(tab)
  before = saved_samples(tab)
  for keys in ["zz", "xcvxcv", "zxcv", "xcvz"] {
    for letter in keys.chars { tab.press("{letter}") }
    expect marks_drawn(tab, "splices") == 0 and marks_drawn(tab, "flipped") == 0
    expect is_same_lap(saved_samples(tab), before)
  }

  tab.press("z")
  once = saved_samples(tab)
  for _ in 0..2 { tab.press("z") }
  expect marks_drawn(tab, "splices") == 2 and marks_drawn(tab, "flipped") == 119
  expect saved_samples(tab) == once and not is_same_lap(once, before)
}

fn blade_places(tab: BrowserTab) -> List<Text> {
  ["First blade", "Second blade"].list().filter_map(blade => tab.attribute(blade, "aria-valuenow"))
}

// Whether the two laps differ just in that one stretch of this size is in the opposite order,
// leaving out the dips at its ends. The stretch may run round the end of the file.
fn has_flipped(before: [u16], after: [u16], size: Int) -> Bool {
  (earlier, later) = (before.list() + before, after.list() + after)
  for start in 0..before.size {
    (end, next) = (start + size, start + before.size)
    if later[start + 160] == earlier[end - 161]
        and undipped(later[end..next]) == undipped(earlier[end..next])
        and undipped(later[start..end]) == undipped(earlier[start..end]).reversed() {
      return before != after
    }
  }

  false
}

test "a loop that's too short to cut can be flipped in place, as the block says" {
  set_time_limit(5m)
  tab = open_deck()
  for step in ["Cut", "Throw away", "Cut", "Throw away"] { tab.click(step) }
  wait(1m)
  for switch in ["Record", "Motor"] { tab.click(switch) }
  wait(3s)
  expect blade_places(tab) == ["46080", "67520"] and tab.is_disabled("Cut")
  expect tab.has_text(css(".groove"), "too short to cut. Flip in place still works")

  before = saved_samples(tab)
  tab.click("Flip in place")
  after = saved_samples(tab)
  expect lap(tab) == "2.70 s" and after.size == 86_400
  expect has_flipped(before, after, 21_440)
}

test "Flip in place waits for the block to be empty, and doesn't end the offer of Undo" {
  tab = open_deck()
  tab.click("Cut")
  tab.press("z")
  expect tab.is_disabled("Flip in place") and marks_drawn(tab, "flipped") == 0
  for step in ["Throw away", "Flip in place", "Undo"] { tab.click(step) }
  expect tab.has_text(role(:status), "1.20 s of tape, just as it was cut.")
  tab.click("Splice back")
  expect lap(tab) == "4.80 s" and marks_drawn(tab, "flipped") == 88
}

test "the block's buttons are whole and apart at any width, whatever it advises" {
  set_time_limit(3m)
  tab = open_deck()
  for step in ["Cut", "Flip", "Throw away", "Cut", "Throw away"] {
    tab.click(step)
    for width in [360, 390, 701, 961, 1280] {
      tab.resize(width, 800)
      panel = tab.bounding_box(css(".block"))
      parts = tab.bounding_boxes(css(".block :is(button, .groove)"))
      for part in parts {
        expect panel.x < part.x and part.x + part.width < panel.x + panel.width
        expect parts.count(other => other.overlaps(part)) == 1
      }

      expect not tab.overflows_horizontally("Flip in place")
    }

    expect tab.bounding_box(css("main")).height <= 800.0
  }
}

test "a cut moves the idler and any head that's in the way, and a splice moves them back" {
  tab = open_deck()
  for _ in 0..56 { tab.press_in("Head 3", "right") }
  tab.click("Cut")
  wait(500ms)
  expect idler_x(tab) == "678"
  expect tab.texts(css(".delay")) == ["0.30 s", "0.75 s", "3.50 s"]
  tab.click("Splice back")
  wait(500ms)
  expect idler_x(tab) == "975"
  expect tab.texts(css(".delay")) == ["0.30 s", "0.75 s", "4.00 s"]
}

fn widen_blades(tab: BrowserTab) {
  for _ in 0..18 { tab.press_in("Second blade", "right") }
}

test "the block says to move the blades closer only if that would help" {
  tab = open_deck()
  is_shortest = each(true, false)
  if is_shortest { widen_blades(tab) }
  for step in ["Cut", "Throw away"] { tab.click(step) }
  widen_blades(tab)
  expect lap(tab) == if is_shortest { "2.74 s" } else { "3.60 s" }
  expect tab.has_text(css(".groove"), "Move the blades closer") != is_shortest
  expect tab.has_text(css(".groove"), "The loop is too short to cut.") == is_shortest
}

test "on every loop near the shortest, the block's advice says whether the blades can find a cut" {
  set_time_limit(5m)
  tab = open_deck()
  for _ in 0..each(14..19) { tab.press_in("Second blade", "right") }
  for step in ["Cut", "Throw away"] { tab.click(step) }
  is_advised = tab.has_text(css(".groove"), "Move the blades closer")

  // This closes the blades up, and then pushes them along the loop together.
  var can_cut = false
  for _ in 0..40 {
    tab.press_in("Second blade", "left")
    can_cut = can_cut or tab.is_enabled("Cut")
  }

  expect is_advised == can_cut
}
