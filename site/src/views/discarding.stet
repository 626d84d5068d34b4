// The buttons that can cost the player some tape or a take, and so mustn't be pressed by accident.
import browser
import widgets/toasts
import ../state/splicing
import ../state/tapping { double_tap_ms }

// Space or Enter would press whichever of them had the focus. A tap sends a mousedown too.
fn drop_focus(event: PointerEvent) {
  event.prevent_default()
  if document.active_element is some(element) { element.blur() }
}

// A double click or a held Enter counts once, or it would leave only blank tape for Undo. Not every
// browser counts taps as it does clicks.
pub view DiscardButton(on.press, children: view(), ...button) {
  var last_tap: F64? = none

  fn click(event: PointerEvent) {
    is_second_tap =
      event.touch and @last_tap is some(time) and event.time_stamp - time < double_tap_ms
    if event.touch { @last_tap = event.time_stamp }
    if event.click_count <= 1 and not is_second_tap { on.press() }
  }

  <button
    on.mousedown={drop_focus(event)}
    on.keydown.enter={if event.repeat { event.prevent_default() }}
    on.click={click(event)}
    ...
  >
    children()
  </button>
}

pub view UndoOffer() {
  // A toast's own timer would wait for as long as the pointer was on it. One that Escape
  // dismisses comes back, so that a slip can't end the offer.
  task offer {
    restart on splicing.undoable

    discard = splicing.undoable else return
    while not await toasts.show_with_button(discard.notice, "Undo", duration: 0s) {}
    splicing.undo()
  }

  <toasts.ToastList on.mousedown={drop_focus(event)}/>
}
