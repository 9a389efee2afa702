// Help for the page's text fields.
import browser

// Selects what's in the field that has the focus, so that typing replaces it.
pub fn select_contents() {
  if document.active_element?.as<HTMLInputElement>() is some(field) { field.select() }
}
