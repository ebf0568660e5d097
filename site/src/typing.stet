// Keeps the browser's own Undo and Redo inside the field that has the focus.
import browser

// Chromium has one list of typing to undo for the whole page. It sends each step to the field that
// it was typed in, and would change that field and move the focus there.
pub fn keep_undo_in_its_field(before_input: EventHandle) {
  input = browser.event_of(before_input)?.as<InputEvent>() else return
  field = input.target?.as<Element>() else return
  if input.input_type is "historyUndo" | "historyRedo" and document.active_element != field {
    input.prevent_default()
  }
}
