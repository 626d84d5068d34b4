import test_tabs { BrowserTab, css, role, wait }
import ../helpers {
  NoSoundCard, lap, open_deck, open_stopped_deck, saved_samples, shades, undipped,
}
import ../state/speakers { SoundCard }

with test_tabs, SoundCard = NoSoundCard {}

test "a saved loop shows that flipping reversed just the stretch, sample for sample" {
  set_time_limit(2m)
  tab = open_stopped_deck()
  for step in ["Cut", "Flip", "Flip", "Splice back"] { tab.click(step) }
  before = saved_samples(tab)
  for step in ["Cut", "Flip", "Splice back"] { tab.click(step) }
  after = saved_samples(tab)

  // A saved loop ends with the stretch that was last cut, which is a quarter of it.
  expect before.size == 153_600 and after != before
  expect undipped(after[..115_200]) == undipped(before[..115_200])
  expect undipped(after[115_200..]) == undipped(before[115_200..]).reversed()
  expect tab.downloads().map(file => file.name) == ["tape-loop.wav", "tape-loop.wav"]
}

// How long the loop lasts in another player, which goes by the rate in the file's header.
fn saved_seconds(tab: BrowserTab) -> F64 {
  tab.click("Save loop")
  file = tab.downloads().last() else panic("nothing was saved")
  rate = file.body.le32(24) else panic("it has a header")
  F64(file.body[44..].size / 2) / F64(rate)
}

test "a loop that's played at half speed is saved at half speed" {
  tab = open_deck()
  tab.type("Speed", "50")
  expect lap(tab) == "9.60 s"
  expect saved_seconds(tab) == 9.6
}

test "a saved loop lasts as long as the Lap gauge says, at every speed, whether it's cut or not" {
  set_time_limit(3m)
  tab = open_deck()
  for percent in 50..=200 by 5 {
    wait(200ms)  // Only ten downloads can begin in 1.2 seconds.
    tab.type("Speed", "{percent}")
    tab.click(if percent % 10 == 0 { "Cut" } else { "Splice back" })
    expect lap(tab) == "{saved_seconds(tab).to_fixed(2)} s"
  }
}

test "a saved loop leaves out the offcut, as its tip says" {
  tab = open_deck()
  tab.click("Cut")
  tab.hover("Save loop")
  wait(1s)
  expect tab.has_text(role(:tooltip), "An offcut on the block is left out.")
  expect saved_samples(tab).size == 115_200
}

test "Space doesn't wipe a note that's played after a click on Fresh tape" {
  tab = open_deck()
  tab.click("Fresh tape")
  tab.press("f")
  wait(1s)
  tab.press("space")
  expect shades(tab, 285) > 0
}
