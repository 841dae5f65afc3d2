// When a click closes a dialog or a message, the rest of a double click or tap would land on
// whatever was beneath. This drops it before any handler hears of it.
import browser

const dialogs_and_messages = "dialog, .toast, #notices > *"

// How far apart two clicks may be and still make a double one, in time and in pixels.
const longest_pause = 500ms
const mouse_reach = 12.0
const finger_reach = 48.0

data Press { within: Element, x: F64, y: F64 }

// The latest press that wasn't dropped, if it was in a dialog or a message.
var latest: Press? = none

pub fn watch() {
  window.on_pointerdown(event => press(event), capture: true)
  window.on_pointerup(_ => wait_for_another(), capture: true)

  // A tap sends these after the finger has lifted, and they go to whatever is there by then.
  window.on_mousedown(event => click(event), capture: true)
  window.on_click(event => click(event), capture: true)

  // A tap also leaves whatever it lands on hovered, which would bring up a control's tooltip.
  window.on_touchend(event => if goes_through(event) { drop(event) }, capture: true)

  // A slider follows a finger by itself. Listening on the whole window would hold up scrolling.
  for slider in document.query_selector_all("input[type=range]") {
    slider.on_touchstart(event => if goes_through(event) { drop(event) }, passive: false)
  }
}

// A busy page may hear the second click late, but still before it hears this timer.
action wait_for_another() {
  restart if running

  await sleep(longest_pause)
}

fn press(event: browser.PointerEvent) {
  (x, y) = (event.client_x, event.client_y)
  reach = if event.pointer_type == "mouse" { mouse_reach } else { finger_reach }
  if goes_through(event) and @latest is some(first) and (x - first.x).hypot(y - first.y) <= reach {
    return drop(event)
  }

  @latest =
    event.target_element?.closest(dialogs_and_messages).map(within => { Press { within, x, y } })
}

// One that's made with the keys has a `detail` of 0.
fn click(event: MouseEvent) {
  if event.detail > 0 and goes_through(event) { drop(event) }
}

// Whether a dialog or a message has just been pressed, and this has landed on something else.
fn goes_through(event: Event) -> Bool {
  wait_for_another.running
    and @latest is some(first)
    and not first.within.contains(event.target_element)
}

fn drop(event: Event) {
  event.prevent_default()
  event.stop_immediate_propagation()
}
