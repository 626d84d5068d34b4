// Steps and questions that the page tests share.
import test_tabs { BrowserTab, css, open_tab, wait }

pub fn open_deck() -> BrowserTab {
  tab = open_tab("/")
  tab.set_frame_rate(10)
  wait(200ms)
  tab
}

// How many shades of a hue are on the loop.
pub fn shades(tab: BrowserTab, hue: Int) -> Int {
  tab.count(css("#deck .marks path[stroke^='hsl({hue} ']"))
}
