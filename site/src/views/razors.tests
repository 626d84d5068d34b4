import test_tabs { BrowserTab, css, wait }
import ../helpers {
  NoSoundCard, numbers_in, open_deck, open_stopped_deck, place_of, saved_samples, undipped,
}
import ../state/speakers { SoundCard }

with test_tabs, SoundCard = NoSoundCard {}

test "the blades move by dragging and by keys, and the mat shows what's between them" {
  tab = open_deck()
  tab.press_in("Second blade", "right")
  tab.point_at(css("#deck"), 896.0, 300.0)
  tab.pointer_down()
  tab.point_at(css("#deck"), 975.0, 300.0)
  tab.pointer_up()
  expect tab.attribute("First blade", "aria-valuetext") == "2.40 s after the record head"
  expect tab.attribute(css(".mat"), "stroke-dasharray") == "0 76800 45120 153600"
}

test "a cut takes what's between the blades, and it's spliced in at the blade, to the sample" {
  set_time_limit(2m)
  tab = open_stopped_deck()

  // A saved loop ends at the last cut or splice, which for this one is 81,920 from the record head.
  for step in ["Cut", "Splice back"] { tab.click(step) }
  var deck = saved_samples(tab).reversed()
  deck.rotate_right(81_920)

  for _ in 0..2 { tab.press_in("First blade", "left") }
  tab.press_in("Second blade", "right")
  expect tab.attribute("First blade", "aria-valuenow") == "78720"
  expect tab.attribute("Second blade", "aria-valuenow") == "121920"
  tab.click("Cut")
  for _ in 0..3 { tab.press_in("First blade", "left") }
  expect tab.attribute("First blade", "aria-valuenow") == "51840"
  if each(true, false) { tab.click("Splice at blade") } else { tab.press("b") }

  var spliced = saved_samples(tab).reversed()
  spliced.rotate_right(51_840)
  expect undipped(spliced[..51_840]) == undipped(deck[..51_840])
  expect undipped(spliced[51_840..95_040]) == undipped(deck[78_720..121_920])
  expect undipped(spliced[95_040..121_920]) == undipped(deck[51_840..78_720])
  expect undipped(spliced[121_920..]) == undipped(deck[121_920..]) and spliced != deck
}

// How far a blade is from the nearest splice that's drawn. Marks are 5 apart.
fn gap_to_splice(tab: BrowserTab, blade: Str) -> F64 {
  (x, y) = place_of(tab, blade)
  path = tab.attribute(css("#deck .splices"), "d") else panic("it's always drawn")
  gaps = path.split('M').list().filter_map(line => {
    [x1, y1, x2, y2] = numbers_in(line.replace("L", " ")) else return none
    some(((x1 + x2) / 2.0 - x).hypot((y1 + y2) / 2.0 - y))
  })

  gaps.min() else panic("there's no splice")
}

test "the splices of a flipped stretch are drawn under the blades that cut it" {
  tab = open_stopped_deck()
  for step in each(["Cut", "Flip", "Splice back"].list(), ["Flip in place"].list()) {
    tab.click(step)
  }

  wait(500ms)
  expect gap_to_splice(tab, "First blade") < 5.0 and gap_to_splice(tab, "Second blade") < 5.0
}

fn hold_second_blade(tab: BrowserTab) { tab.finger_down(css("#deck"), 301.0, 292.0) }

test "a cut releases the second blade, which then can't push the first" {
  tab = open_deck()
  hold_second_blade(tab)
  expect tab.attribute(css(".held"), "aria-label") == "Second blade"
  tab.press("x")
  tab.finger_move(css("#deck"), 900.0, 200.0)
  expect tab.attribute("First blade", "aria-valuenow") == "61440"
}

test "however the second blade leaves the deck, the finger that held it moves nothing more" {
  set_time_limit(3m)
  (first, then) = each(("x", "v"), ("x", "b"), ("x", "c"), ("Throw away", "v"), ("Fresh tape", "c"))
  tab = open_deck()
  if first == "x" {
    hold_second_blade(tab)
    tab.press("x")
  } else {
    for step in ["Cut", first] { tab.click(step) }
    wait(1s)
    (x, y) = place_of(tab, "Second blade")
    tab.finger_down(css("#deck"), x, y)
    expect tab.attribute(css(".held"), "aria-label") == "Second blade"
    tab.press_in("Undo", "enter")
  }

  tab.press(then)
  before = tab.attribute("First blade", "aria-valuenow")
  tab.finger_move(css("#deck"), 1150.0, 200.0)
  expect tab.attribute("First blade", "aria-valuenow") == before and tab.count(css(".held")) == 0
}
