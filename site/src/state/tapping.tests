import test_tabs { BrowserTab, css, open_blank_tab, role, wait }
import ../helpers { SimulatedSoundCard, hold_reel, lap, marks_drawn, speed, tap_with_second_finger }
import ./speakers { SoundCard }

with test_tabs, SoundCard = SimulatedSoundCard {}

fn open_touch_screen(width: Int) -> BrowserTab {
  tab = open_blank_tab()
  tab.add_touch_screen()
  tab.resize(width, if width < 600 { 800 } else { 820 })
  tab.visit("/")
  tab.set_frame_rate(10)
  wait(200ms)
  tab
}

fn hold_key(tab: BrowserTab) { tab.finger_down(css("#keys"), 10.0, 100.0) }

fn is_on(tab: BrowserTab, switch: Str) -> Bool { tab.attribute(switch, "aria-pressed") == "true" }

test "one finger holds the tape still while another cuts it" {
  set_time_limit(2m)
  tab = open_touch_screen(390)
  hold_reel(tab)
  wait(1s)
  tap_with_second_finger(tab, "Cut")
  wait(1s)
  expect lap(tab) == "3.60 s" and speed(tab) == 0
  tab.finger_up()
  wait(2s)
  expect lap(tab) == "3.60 s" and speed(tab) > 95
}

test "Record, Flip in place and Take each act once, while a note is held or alone" {
  set_time_limit(2m)
  tab = open_touch_screen(1180)
  is_holding = each(true, false)
  if is_holding { hold_key(tab) }
  for button in ["Record", "Flip in place", "Take"] {
    tap_with_second_finger(tab, button)
    wait(100ms)
    expect tab.texts(css(".key.down")).size == if is_holding { 1 } else { 0 }
  }

  if is_holding { tab.finger_up() }
  wait(100ms)
  expect not is_on(tab, "Record") and marks_drawn(tab, "splices") == 2
  expect tab.texts(css("#take-advice")) == ["A take is running. Press again to end it."]
}

test "a finger keeps its hold while Help is opened and closed, and can let go meanwhile" {
  set_time_limit(2m)
  tab = open_touch_screen(1180)
  hold_reel(tab)
  tab.finger_down(css("#keys"), 10.0, 100.0, finger: 3)
  tap_with_second_finger(tab, "Help")
  wait(1s)
  expect tab.count(role(:dialog)) == 1 and speed(tab) == 0 and tab.count(css(".key.down")) == 1
  tab.finger_up(finger: 3)
  expect tab.count(css(".key.down")) == 0
  tap_with_second_finger(tab, "Back to the tape")
  expect tab.count(role(:dialog)) == 0 and tab.count(css(".reel.held")) == 1
  tab.finger_up()
  expect tab.count(css(".reel.held")) == 0
}

test "a finger that scrolls or slides presses nothing, even if it ends where it began" {
  set_time_limit(2m)
  tab = open_touch_screen(390)
  if each(true, false) { hold_key(tab) }
  tab.finger_down("Cut", 12.0, 12.0, finger: 2)
  for y in [-60.0, 12.0] { tab.finger_move("Cut", 12.0, y, finger: 2) }
  tab.finger_up(finger: 2)
  wait(100ms)
  expect lap(tab) == "4.80 s"
  tap_with_second_finger(tab, "Cut")
  expect lap(tab) == "3.60 s"
}

test "a second finger may slide 10 pixels along its button, but not 20" {
  set_time_limit(2m)
  tab = open_touch_screen(1180)
  hold_reel(tab)
  wait(1s)
  always(
    () => speed(tab) == 0,
    () => {
      // Only the first of these switches Record.
      for slide in [10.0, 20.0] {
        tab.finger_down("Record", 12.0, 12.0, finger: 2)
        tab.finger_move("Record", 12.0 + slide, 12.0, finger: 2)
        tab.finger_up(finger: 2)
        wait(1s)
        expect not is_on(tab, "Record")
      }
    },
  )
}

test "a second finger's double tap on Fresh tape counts once, and leaves no button for Space" {
  set_time_limit(2m)
  tab = open_touch_screen(1180)
  tab.press("x")
  wait(100ms)
  tab.focus("Fresh tape")
  hold_reel(tab)
  for button in ["Fresh tape", "Fresh tape"] { tap_with_second_finger(tab, button) }
  tab.press("space")
  wait(100ms)
  expect lap(tab) == "4.80 s"
  tap_with_second_finger(tab, "Undo")
  wait(100ms)
  expect lap(tab) == "3.60 s"
}
