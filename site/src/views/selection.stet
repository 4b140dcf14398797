// Selects a field's text as it gets the focus.
import browser

// Typing then replaces what's in the field, and doesn't add to it.
pub fn select_text(handle: EventHandle) {
  if browser.event_of(handle)?.target?.as<HTMLInputElement>() is some(field) { field.select() }
}
