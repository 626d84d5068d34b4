import test_tabs { BrowserTab, css, role, wait }
import ../helpers { NoSoundCard, open_deck, open_stopped_deck, saved_samples }
import ../state/speakers { SoundCard }

with test_tabs, SoundCard = NoSoundCard {}

fn has_offcut(tab: BrowserTab) -> Bool { tab.count(css("#offcut")) == 1 }

type Press = click | tap | click_when_focused | slide_off

fn press_by_pointer(tab: BrowserTab, button: Str, press: Press) {
  match press {
    :click => tab.click(button)
    :tap => tab.tap(button)
    :click_when_focused => {
      tab.focus(button)
      tab.click(button)
    }
    :slide_off => {
      tab.hover(button)
      tab.pointer_down()
      tab.point_at(css("h1"), 5.0, 5.0)
      tab.pointer_up()
    }
  }
}

test "once a pointer has pressed a button that discards tape, no key presses it" {
  set_time_limit(3m)
  tab = open_deck()
  for button in ["Fresh tape", "Throw away"] {
    for press in Press.all {
      tab.press_in("Fresh tape", "enter")
      tab.press("x")
      wait(1s)
      press_by_pointer(tab, button, press)
      tab.press("x")
      wait(1s)
      for key in ["space", "enter"] { tab.press(key) }
      expect has_offcut(tab)
    }
  }
}

test "Space and Enter press those buttons when they're reached by Tab" {
  (neighbor, button) = each(("Save loop", "Fresh tape"), ("Splice at blade", "Throw away"))
  tab = open_deck()
  tab.press("x")
  tab.press_in(neighbor, "shift+tab")
  expect tab.is_focused(button)
  tab.press(each("space", "enter"))
  expect not has_offcut(tab)
}

test "Undo brings back the loop and its flipped offcut, after a double click on Fresh tape" {
  set_time_limit(3m)
  tab = open_stopped_deck()
  for step in ["Cut", "Splice back"] { tab.click(step) }
  whole = saved_samples(tab)
  for step in ["Cut", "Flip"] { tab.click(step) }
  before = saved_samples(tab)

  tab.double_click("Fresh tape")
  wait(2s)
  for key in ["space", "enter"] { tab.press(key) }
  expect saved_samples(tab) == List.filled(153_600, u16(0)) and not has_offcut(tab)
  tab.click("Undo")
  expect saved_samples(tab) == before and before.size == 115_200
  expect tab.has_text(role(:status), "1.20 s of tape, flipped.") and not tab.is_visible("Undo")

  tab.double_click("Throw away")
  expect tab.is_visible("Offcut discarded") and not has_offcut(tab)
  for step in ["Undo", "Flip", "Splice back"] { tab.click(step) }
  expect saved_samples(tab) == whole

  for step in ["Cut", "Throw away", "Cut"] { tab.click(step) }
  expect not tab.is_visible("Undo")
}

test "Undo is offered for 30 seconds from the last discard, and undoes only that" {
  set_time_limit(3m)
  tab = open_stopped_deck()
  tab.set_frame_rate(1)
  for step in ["Cut", each("Throw away", "Fresh tape")] { tab.click(step) }
  wait(5s)
  tab.click("Fresh tape")
  tab.hover("Undo")
  wait(29_900ms)
  expect tab.count("Undo") == 1
  if each(true, false) { wait(100ms) } else { tab.click("Undo") }
  expect not tab.is_visible("Undo") and not has_offcut(tab)
}

test "a held Enter presses Fresh tape once, and Tab reaches Undo even after Escape" {
  tab = open_deck()
  tab.press("x")
  tab.focus("Fresh tape")
  tab.key_down("enter")
  tab.key_repeat("enter")
  tab.key_up("enter")
  for key in ["shift+tab", "escape"] { tab.press(key) }
  tab.press_in("Fresh tape", "shift+tab")
  expect tab.is_focused("Undo") and not has_offcut(tab)
  tab.press(each("space", "enter"))
  expect has_offcut(tab)
}

test "a pointer's press on Undo hands the focus back to no button" {
  tab = open_deck()
  tab.press("x")
  tab.press_in("Fresh tape", "enter")
  press_by_pointer(tab, "Undo", each(Press.click, :tap, :click_when_focused))
  for key in ["space", "enter"] { tab.press(key) }
  expect has_offcut(tab)
}

test "a double tap on Fresh tape counts once" {
  tab = open_deck()
  tab.press("x")
  for button in ["Fresh tape", "Fresh tape", "Undo"] { tab.tap(button) }
  expect has_offcut(tab)
}
