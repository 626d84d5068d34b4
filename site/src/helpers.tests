// Steps and questions that the page tests share.
import test_tabs { BrowserTab, css, open_tab, wait }
import ./state/speakers { SoundCard }

// With this, the machine runs on the page, by the test's clock.
pub data NoSoundCard {}

pub NoSoundCard is SoundCard {
  fn is_present(self) -> Bool { false }
}

pub fn open_deck() -> BrowserTab {
  tab = open_tab("/")
  tab.set_frame_rate(10)
  wait(200ms)

  // The first key or click brings up the notice that there's no sound.
  tab.press("escape")
  tab
}

// How many shades of a hue are on the loop.
pub fn shades(tab: BrowserTab, hue: Int) -> Int {
  tab.count(css("#deck .marks path[stroke^='hsl({hue} ']"))
}

// What the speed gauge reads, in percent.
pub fn speed(tab: BrowserTab) -> Int {
  tab.texts(css("#speed"))[0].replace("%", "").to_int() else panic("the gauge shows a number")
}
