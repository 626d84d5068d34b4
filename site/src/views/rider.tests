import test_tabs { BrowserTab, css, wait }
import ../helpers { NoSoundCard, open_deck, open_shortest_loop, place_of }
import ../state/speakers { SoundCard }

with test_tabs, SoundCard = NoSoundCard {}

const labels = ["Head 1", "Head 2", "Head 3", "First blade", "Second blade"]

// Presses `share` of the way across a head or a blade, and returns where on the deck that is.
fn take_hold(tab: BrowserTab, label: Str, share: F64) -> (F64, F64) {
  deck = tab.bounding_box(css("#deck"))
  body = tab.bounding_box(css("[aria-label='{label}'] :is(.tag, .grip)"))
  scale = 1200.0 / deck.width
  x = (body.x + body.width * share - deck.x) * scale
  y = (body.y + body.height / 2.0 - deck.y) * scale
  tab.point_at(css("#deck"), x, y)
  tab.pointer_down()
  (x, y)
}

test "a head or a blade moves just as far as the pointer, wherever it's held" {
  set_time_limit(3m)
  tab = open_deck()
  tab.resize(each(390, 1280), 800)
  for label in labels {
    for (share, drag) in [(0.1, 25.0), (0.5, -10.0), (0.9, -15.0)] {
      expected = place_of(tab, label).0 + drag
      (x, y) = take_hold(tab, label, share)
      tab.point_at(css("#deck"), x + drag, y)
      tab.pointer_up()
      wait(500ms)

      // A blade stops at the nearest mark, and those are 5 apart.
      expect place_of(tab, label).0.is_near(expected, 3.0)
    }
  }
}

test "on a phone, the first blade can be held when the second is beside it" {
  tab = open_deck()
  tab.resize(390, 800)
  for _ in 0..22 { tab.press_in("Second blade", "left") }
  _ = take_hold(tab, "First blade", 0.5)
  expect tab.attribute(css(".held"), "aria-label") == "First blade"
}

test "a press takes the head or blade that it's on, though they're all side by side" {
  set_time_limit(3m)
  tab = open_deck()
  for (label, nudges) in [("Head 2", 6), ("Head 3", 12), ("Second blade", 22)] {
    for _ in 0..nudges { tab.press_in(label, "left") }
  }

  wait(1s)
  for width in [390, 1280] {
    tab.resize(width, 800)
    for label in labels {
      for share in [0.1, 0.9] {
        _ = take_hold(tab, label, share)
        expect tab.attribute(css(".held"), "aria-label") == label
        tab.pointer_up()
      }
    }
  }
}

test "a press just beside a head or a blade takes it too, and gives it the arrow keys" {
  tab = open_deck()
  for (width, share) in [(390, 1.5), (1280, 1.3)] {
    tab.resize(width, 800)
    for label in labels {
      _ = take_hold(tab, label, share)
      expect tab.attribute(css(".held"), "aria-label") == label
      tab.pointer_up()
      expect tab.is_focused(label)
    }
  }
}

// These go clockwise round the loop, from just after the record head.
const circuit = [
  (300.0, 30.0), (900.0, 30.0), (1170.0, 225.0), (950.0, 420.0), (250.0, 420.0), (30.0, 225.0),
  (190.0, 30.0),
]

test "no head or blade ever moves against the pointer, however far round that goes" {
  set_time_limit(5m)
  label = labels[each(0..labels.size)]
  tab = open_deck()
  _ = take_hold(tab, label, 0.5)
  var corner = 2
  tab.point_at(css("#deck"), circuit[corner].0, circuit[corner].1)
  for way in [1, -1] {
    for _ in 0..2 * circuit.size {
      before = distance_of(tab, label)
      corner = (corner + way).floor_mod(circuit.size)
      tab.point_at(css("#deck"), circuit[corner].0, circuit[corner].1)
      expect (distance_of(tab, label) - before) * way >= 0
    }

    expect (distance_of(tab, label) - 76_800) * way > 70_000
  }
}

fn distance_of(tab: BrowserTab, label: Str) -> Int {
  tab.attribute(label, "aria-valuenow")?.to_int() else panic("it's a slider")
}

test "either of two heads that a cut has pushed together can be dragged away first" {
  set_time_limit(5m)
  tab = open_shortest_loop()
  tab.resize(each(390, 1280), 800)
  expect tab.texts(css(".delay")) == ["0.30 s", "2.64 s", "2.64 s"]
  (dragged, left) = each(("Head 2", "Head 3"), ("Head 3", "Head 2"))
  _ = take_hold(tab, dragged, 0.5)
  tab.point_at(css("#deck"), 30.0, 300.0)
  expect distance_of(tab, dragged) < 80_000 and distance_of(tab, left) == 84_480
}

test "wherever all three heads meet, each can be read and grabbed, and keeps its delay" {
  set_time_limit(5m)
  tab = open_deck()
  tab.resize(each(390, 1280), 800)
  for (x, y) in circuit {
    for label in labels[..3] {
      _ = take_hold(tab, label, 0.5)
      tab.point_at(css("#deck"), x, y)
      tab.pointer_up()
    }

    delays = tab.texts(css(".delay"))
    wait(1s)
    for label in labels[..3] {
      // If a press at each end of its tag reaches it, nothing lies over its number.
      for share in [0.25, 0.75] {
        _ = take_hold(tab, label, share)
        expect tab.attribute(css(".held"), "aria-label") == label
        tab.pointer_up()
      }
    }

    expect tab.texts(css(".delay")) == delays
    tab.reload()
    tab.set_frame_rate(10)
  }
}
