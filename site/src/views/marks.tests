import test_tabs { BrowserTab, becomes_true, css, role, wait }
import ../helpers {
  SimulatedSoundCard, is_same_lap, marks_drawn, numbers_in, open_blank_deck, record_drone_and_stop,
  saved_samples, speed,
}
import ../state/speakers { SoundCard }

with test_tabs, SoundCard = SimulatedSoundCard {}

test "splices don't heal below a quarter of normal speed, and do once the reel picks up" {
  set_time_limit(5m)
  tab = open_blank_deck()
  tab.type("Speed", "70")
  tab.key_down(",")
  expect becomes_true(5s, () => speed(tab) == 20)
  tab.press("z")
  wait(25s)
  expect marks_drawn(tab, "splices") == 2 and tab.attribute("Record", "aria-pressed") == "true"
  tab.key_up(",")
  wait(8s)
  expect marks_drawn(tab, "splices") == 0
}

test "a second flip leaves no trace, though a discard and its Undo came between the two" {
  set_time_limit(5m)
  tab = open_blank_deck()
  record_drone_and_stop(tab)
  before = saved_samples(tab)
  between = each(["Fresh tape", "Undo"].list(), ["x", "Throw away", "Undo", "v"].list())
  tab.press("z")
  for step in between {
    if step.size == 1 { tab.press(step) } else { tab.click(step) }
    wait(100ms)
  }

  expect marks_drawn(tab, "splices") == 2 and marks_drawn(tab, "flipped") == 119
  tab.press("z")
  wait(100ms)
  expect marks_drawn(tab, "splices") == 0 and marks_drawn(tab, "flipped") == 0
  expect is_same_lap(saved_samples(tab), before) and before.any(sample => sample != 0)
}

// Which of the offcut's marks are drawn in this way. Each is 5 wide, and stands for 0.01 s.
fn offcut_marks(tab: BrowserTab, way: Str) -> List<Int> {
  path = tab.attribute(css("#offcut .{way}"), "d") else panic("it's always drawn")
  path.split('M')
    .list()
    .filter_map(line => numbers_in(line).first().map(x => (x / 5.0).to_int_clamped()))
}

fn marks_in(start: Int, end: Int) -> List<Int> { List.filled_by(end - start, i => start + i) }

test "an offcut is drawn with its own splices and blue, which turn round with it" {
  set_time_limit(5m)
  tab = open_blank_deck()
  record_drone_and_stop(tab)
  tab.press("z")
  for _ in 0..2 { tab.press_in("First blade", "left") }
  for _ in 0..6 { tab.press_in("Second blade", "right") }
  expect tab.attribute("First blade", "aria-valuenow") == "78720"
  expect tab.attribute("Second blade", "aria-valuenow") == "129920"

  // A splice is drawn in the last mark before it.
  tab.press("x")
  expect tab.has_text(role(:status), "1.60 s of tape, just as it was cut.")
  expect offcut_marks(tab, "splices") == [29, 149]
  expect offcut_marks(tab, "flipped") == marks_in(30, 149)

  tab.press("c")
  expect offcut_marks(tab, "splices") == [9, 129]
  expect offcut_marks(tab, "flipped") == marks_in(0, 9) + marks_in(130, 160)
}
