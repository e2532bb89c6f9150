// Lets one press take what's being typed, and do its button's job.
//
// A field takes its entry as the focus leaves, and that can move a button or take it off the page.
// So the focus stays in the field until the click has found its button.
import browser

pub fn watch_presses() {
  document.on_mousedown(event => {
    if button_after_typing(event) is not none { event.prevent_default() }
  })

  // This captures the click, so the entry is taken before the button's own handler runs.
  document.on_click(event => {
    if button_after_typing(event) is some(button) {
      button.focus(focus_visible: false, prevent_scroll: true)
    }
  }, capture: true)
}

// The button that's being pressed, if the focus is still in a field.
fn button_after_typing(event: Event) -> Element? {
  if not (try document.active_element).matches("input") { return none }

  (try (try event.target).as<Element>()).closest("button")
}
