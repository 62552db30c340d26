// A browser gives a finger's click to whatever is under it as it lifts, which may be a button that
// has appeared since it came down. This keeps a touch from pressing any button but the one that it
// began on.
import browser

// This is the button that the latest finger came down on, or else whatever it did come down on.
// It's none after a press of the mouse, whose click always goes where it began.
var touched: browser.Element? = none

pub fn guard_buttons(page: HTMLElement) {
  page.on_pointerdown(event => note(event), capture: true)

  // A `mousedown` would give the button the keys.
  page.on_mousedown(event => refuse_if_stray(event), capture: true)
  page.on_click(event => refuse_if_stray(event), capture: true)
}

fn note(event: browser.PointerEvent) {
  @touched = if event.pointer_type == "mouse" {
    none
  } else {
    button_of(event) else target_of(event)
  }
}

fn refuse_if_stray(event: MouseEvent) {
  first = @touched else return
  button = button_of(event) else return
  is_by_key = event.detail == 0
  if is_by_key or button.is_same_node(first) { return }
  event.prevent_default()
  event.stop_propagation()
}

fn target_of(event: Event) -> browser.Element? { event.target?.as<browser.Element>() }

fn button_of(event: Event) -> browser.Element? { target_of(event)?.closest("button") }
