// A browser makes no click of a tap if another finger was on the screen at any time during it. This
// makes that click, for every button on the page.
import browser

// A finger that strays further than this many pixels is no longer tapping, as in Chromium.
const slop = 15.0

pub const double_tap_ms = 500.0

// A finger that's on a button. `x` and `y` are where it landed, and `scroll` is where the page was.
type Tap { button: HTMLButtonElement, x: F64, y: F64, scroll: F64, has_company: Bool = false }

var taps = Map<Int, Tap>()

// The last tap that counted, and when it ended.
var latest: (Tap, F64)? = none

// These are touch events, since a browser may send no pointer events while any finger scrolls.
pub fn hear_fingers() {
  document.on_touchstart(event => land(event))
  document.on_touchmove(event => drop_strays(event))
  document.on_touchend(event => lift(event))
}

fn land(event: TouchEvent) {
  for touch in event.changed_touches {
    _ = @taps.swap_remove(touch.identifier)
    button = touch.target.as<Element>()?.closest("button")?.as<HTMLButtonElement>() else continue
    @taps[touch.identifier] = Tap {
      button,
      x: touch.client_x,
      y: touch.client_y,
      scroll: window.scroll_y,
    }
  }

  if event.touches.size > 1 {
    for _, edit tap in @taps { tap.has_company = true }
  }
}

fn drop_strays(event: TouchEvent) {
  for touch in event.changed_touches {
    tap = @taps.get(touch.identifier) else continue
    distance = (touch.client_x - tap.x).hypot(touch.client_y - tap.y)
    if distance > slop or window.scroll_y != tap.scroll { _ = @taps.swap_remove(touch.identifier) }
  }
}

fn lift(event: TouchEvent) {
  drop_strays(event)
  now = window.performance.now()
  for touch in event.changed_touches {
    tap = @taps.swap_remove(touch.identifier) else continue
    is_slip = is_slip_of_double_tap(tap, now)
    if not is_slip { @latest = (tap, now) }

    // So a browser that does click for it won't press the button again.
    if (tap.has_company or is_slip) and event.cancelable { event.prevent_default() }
    if tap.has_company and not is_slip and not tap.button.disabled { press(tap) }
  }
}

// The first half of a double tap may put another button in its place. Stet guards against that
// only among the browser's own clicks.
fn is_slip_of_double_tap(tap: Tap, time: F64) -> Bool {
  (first, first_time) = @latest else return false
  place = tap.button.get_bounding_client_rect()
  time - first_time < double_tap_ms
    and not tap.button.is_same_node(first.button)
    and place.left <= first.x < place.right
    and place.top <= first.y < place.bottom
}

// A lone tap sends both of these, and the buttons that discard things rely on that.
action press(tap: Tap) {
  queue if running

  for name in ["mousedown", "click"] {
    _ = await tap.button.dispatch_event(
      browser.PointerEvent(
        name,
        pointer_type: "touch",
        client_x: tap.x,
        client_y: tap.y,
        detail: 1,
        bubbles: true,
        cancelable: true,
      )
    )
  }
}
