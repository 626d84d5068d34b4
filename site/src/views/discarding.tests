import test_tabs { BrowserTab, css, wait }
import ../helpers { NoSoundCard, open_deck }
import ../state/speakers { SoundCard }

with test_tabs, SoundCard = NoSoundCard {}

fn has_offcut(tab: BrowserTab) -> Bool { tab.count(css("#offcut")) == 1 }

type Press = click | tap | click_when_focused | slide_off

fn press_by_pointer(tab: BrowserTab, button: Str, press: Press) {
  match press {
    :click => tab.click(button)
    :tap => tab.tap(button)
    :click_when_focused => {
      tab.focus(button)
      tab.click(button)
    }
    :slide_off => {
      tab.hover(button)
      tab.pointer_down()
      tab.point_at(css("h1"), 5.0, 5.0)
      tab.pointer_up()
    }
  }
}

test "once a pointer has pressed a button that discards tape, no key presses it" {
  set_time_limit(3m)
  tab = open_deck()
  for button in ["Fresh tape", "Throw away"] {
    for press in Press.all {
      tab.press_in("Fresh tape", "enter")
      tab.press("x")
      wait(1s)
      press_by_pointer(tab, button, press)
      tab.press("x")
      wait(1s)
      for key in ["space", "enter"] { tab.press(key) }
      expect has_offcut(tab)
    }
  }
}

test "Space and Enter press those buttons when they're reached by Tab" {
  (neighbor, button) = each(("Save loop", "Fresh tape"), ("Splice at blade", "Throw away"))
  tab = open_deck()
  tab.press("x")
  tab.press_in(neighbor, "shift+tab")
  expect tab.is_focused(button)
  tab.press(each("space", "enter"))
  expect not has_offcut(tab)
}
