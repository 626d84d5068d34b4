import test_tabs { BrowserTab, wait }
import ../helpers { NoSoundCard, open_deck }
import ../state/speakers { SoundCard }

with test_tabs, SoundCard = NoSoundCard {}

fn saved_samples(tab: BrowserTab) -> List<u16> {
  tab.click("Save loop")
  file = tab.downloads().last() else panic("nothing was saved")
  file.body[44..].chunks(2).list().filter_map(pair => pair.le16(0))
}

test "a saved loop shows that flipping reversed just the stretch, sample for sample" {
  set_time_limit(2m)
  tab = open_deck()
  tab.click("Record")
  tab.click("Motor")
  wait(3s)
  for step in ["Cut", "Flip", "Flip", "Splice back"] { tab.click(step) }
  before = saved_samples(tab)
  for step in ["Cut", "Flip", "Splice back"] { tab.click(step) }
  after = saved_samples(tab)

  // A saved loop ends with the stretch that was last cut, which is a quarter of it.
  expect before.size == 153_600 and after != before
  expect after == before[..115_200].list() + before[115_200..].reversed()
  expect tab.downloads().map(file => file.name) == ["tape-loop.wav", "tape-loop.wav"]
}
