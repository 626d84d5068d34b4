// Steps and questions that the page tests share.
import test_tabs { BrowserTab, css, open_tab, wait }
import ./state/speakers { Card, SoundCard }

// With this, the machine runs on the page, by the test's clock.
pub data NoSoundCard {}

pub NoSoundCard is SoundCard {
  fn kind(self) -> Card { :absent }
}

// With this it does too, but the page believes that it's heard.
pub data SimulatedSoundCard {}

pub SimulatedSoundCard is SoundCard {
  fn kind(self) -> Card { :simulated }
}

pub fn open_deck() -> BrowserTab {
  tab = open_tab("/")
  tab.set_frame_rate(10)
  wait(200ms)

  // The first key or click brings up the notice that there's no sound.
  tab.press("escape")
  tab
}

// How many shades of a hue are on the loop.
pub fn shades(tab: BrowserTab, hue: Int) -> Int {
  tab.count(css("#deck .marks path[stroke^='hsl({hue} ']"))
}

// What the speed gauge reads, in percent.
pub fn speed(tab: BrowserTab) -> Int {
  tab.texts(css("#speed"))[0].replace("%", "").to_int() else panic("the gauge shows a number")
}

// What the lap gauge reads.
pub fn lap(tab: BrowserTab) -> Text {
  [reading] = tab.texts(css("#lap")) else panic("there's one gauge")
  reading
}

pub fn hold_reel(tab: BrowserTab) { tab.finger_down(css("#deck"), 275.0, 175.0) }

pub fn tap_with_second_finger(tab: BrowserTab, button: Str) {
  tab.finger_down(button, 12.0, 12.0, finger: 2)
  tab.finger_up(finger: 2)
}

// With the tape stopped and Record off, nothing changes but by the test's own steps.
pub fn open_stopped_deck() -> BrowserTab {
  tab = open_deck()
  for switch in ["Riff", "Record", "Motor"] { tab.click(switch) }
  wait(3s)
  tab
}

// The riff is off, the tape is fresh, and Wobble and Feedback are 0.
pub fn open_blank_deck() -> BrowserTab {
  tab = open_deck()
  for fader in ["Wobble", "Feedback"] { tab.type(fader, "0") }
  tab.click("Riff")
  wait(1s)
  tab.click("Fresh tape")
  tab
}

// Holds a bass note for one lap, turns Record and then Motor off, and lets the tape come to rest.
pub fn record_drone_and_stop(tab: BrowserTab) {
  tab.click("Bass")
  tab.key_down("h")
  wait(4800ms)
  tab.click("Record")
  tab.key_up("h")
  tab.click("Motor")
  wait(3s)
}

// The lap is 2.74 s, and the cut has pushed heads 2 and 3 back to its end.
pub fn open_shortest_loop() -> BrowserTab {
  tab = open_deck()
  for (part, nudges) in [("Head 2", 46), ("Head 3", 38), ("Second blade", 18)] {
    for _ in 0..nudges { tab.press_in(part, "right") }
  }

  tab.click("Cut")
  wait(2s)
  tab
}

pub fn saved_samples(tab: BrowserTab) -> List<u16> {
  tab.click("Save loop")
  file = tab.downloads().last() else panic("nothing was saved")
  file.body[44..].chunks(2).list().filter_map(pair => pair.le16(0))
}

// A saved loop dips for 160 samples on each side of a splice. This is the rest of a stretch.
pub fn undipped(stretch: [u16]) -> [u16] { stretch[160..stretch.size - 160] }

// An edit moves the place in the lap at which its file starts.
pub fn is_same_lap(one: [u16], other: [u16]) -> Bool {
  twice = one.list() + one
  for start in 0..one.size {
    if twice[start] == other[0] and twice[start..start + one.size] == other { return true }
  }

  false
}

// Where on the deck the blade or head with this label is drawn.
pub fn place_of(tab: BrowserTab, label: Str) -> (F64, F64) {
  part = css("[aria-label='{label}'] g[transform*=rotate]")
  transform = tab.attribute(part, "transform") else panic("it's on the tape")
  [x, y] = numbers_in(transform.replace("translate(", "").cut(')').0) else panic("it's a point")
  (x, y)
}

pub fn numbers_in(text: Str) -> List<F64> {
  text.words().list().filter_map(word => word.to_float())
}

// How many marks' worth of the loop are drawn in this way.
pub fn marks_drawn(tab: BrowserTab, way: Str) -> Int? {
  tab.attribute(css("#deck .{way}"), "d").map(path => path.bytes.count(c => c == 'M'))
}
