// Which touch presses which button. A touch presses only the button that it came down on, and
// while another finger is down, only an `AnyFingerButton`.
import browser

// ## Every button

// This is the button that the latest finger came down on, or else whatever it did come down on.
// It's none after a press of the mouse, whose click always goes where it began.
var touched: browser.Element? = none

// A browser gives a finger's click to whatever is under it as it lifts, which may be a button that
// has appeared since it came down. This refuses those clicks.
pub fn guard_buttons(page: HTMLElement) {
  page.on_pointerdown(event => note(event), capture: true)

  // A `mousedown` would give the button the keys.
  page.on_mousedown(event => refuse_if_stray(event), capture: true)
  page.on_click(event => refuse_if_stray(event), capture: true)
}

fn note(event: browser.PointerEvent) {
  @touched = if event.pointer_type == "mouse" {
    none
  } else {
    button_of(event) else target_of(event)
  }
}

fn refuse_if_stray(event: MouseEvent) {
  first = @touched else return
  button = button_of(event) else return
  is_by_key = event.detail == 0
  if is_by_key or button.is_same_node(first) { return }
  event.prevent_default()
  event.stop_propagation()
}

fn target_of(event: Event) -> browser.Element? { event.target?.as<browser.Element>() }

fn button_of(event: Event) -> browser.Element? { target_of(event)?.closest("button") }

// ## A button that hears a second finger

// A browser sends no click while another finger is down, as one is to hold a breath. So this button
// is also pressed when the finger that came down on it lifts inside it. A lone finger's click then
// presses it again, so that has to change nothing.
pub view AnyFingerButton(children: view(), on.press, ...button) {
  var finger: Int? = none

  <button
    class="any-finger"
    ...
    on.pointerdown={if event.touch or event.pen { @finger = event.id }}
    on.pointerup={
      if @finger == event.id {
        @finger = none
        if is_inside(event) { on.press() }
      }
    }
    on.click={on.press()}
  >
    children()
  </button>
}

fn is_inside(event: PointerEvent) -> Bool {
  0 <= event.x <= event.width and 0 <= event.y <= event.height
}
