import test_tabs
import ../helpers { NoSoundCard, open_stopped_deck, saved_samples }
import ../state/speakers { SoundCard }

with test_tabs, SoundCard = NoSoundCard {}

test "a saved loop shows that flipping reversed just the stretch, sample for sample" {
  set_time_limit(2m)
  tab = open_stopped_deck()
  for step in ["Cut", "Flip", "Flip", "Splice back"] { tab.click(step) }
  before = saved_samples(tab)
  for step in ["Cut", "Flip", "Splice back"] { tab.click(step) }
  after = saved_samples(tab)

  // A saved loop ends with the stretch that was last cut, which is a quarter of it.
  expect before.size == 153_600 and after != before
  expect after == before[..115_200].list() + before[115_200..].reversed()
  expect tab.downloads().map(file => file.name) == ["tape-loop.wav", "tape-loop.wav"]
}
