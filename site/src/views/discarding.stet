// The buttons that can cost the player some tape, and so mustn't be pressed by accident.
import browser

// Space or Enter would press whichever of them had the focus. A tap sends a mousedown too.
fn drop_focus(event: PointerEvent) {
  event.prevent_default()
  if document.active_element is some(element) { element.blur() }
}

pub view DiscardButton(on.press, children: view(), ...button) {
  <button on.mousedown={drop_focus(event)} on.click={on.press()} ...>children()</button>
}
