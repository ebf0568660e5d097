// Brings the answer to a pick into view. On a phone, or from far down the page, it would otherwise
// play out of sight. Also keeps the page from jumping at a rename.
import browser

// A button that's pressed by a key sends a click whose count is 0.
pub fn is_by_keyboard(click: PointerEvent) -> Bool { click.click_count == 0 }

// Shows the answer's heading, and as much beneath it as fits. If the scroll would hide the
// keyboard's focus, the heading takes it.
pub action show_answer(by_keyboard: Bool) {
  restart if running

  await next_draw()
  (chamber, heading) = (document.element("section#chamber"), document.element("h2#answer"))

  // A smooth scroll can't be measured until it's over, so this one is tried first, between frames.
  start = window.scroll_y
  chamber.scroll_into_view(block: :nearest, behavior: :instant)
  heading.scroll_into_view(block: :nearest, behavior: :instant)
  if by_keyboard and not (document.active_element is some(focused) and is_in_view(focused)) {
    heading.focus()
  }

  end = window.scroll_y

  window.scroll_to(top: start, behavior: :instant)

  // Chromium ignores a smooth scroll to where one that it has just cut short was going, as after a
  // double click. So it's given another goal first.
  window.scroll_to(top: end + 1.0)
  window.scroll_to(top: end)
}

// Keeps an element where it is in the window, if the next draw changes the height of what's above.
pub action hold_still(element: Element, shows_focus: Bool = false) {
  restart if running

  top = element.get_bounding_client_rect().top
  await next_draw()
  if not element.is_connected { return }
  window.scroll_by(top: element.get_bounding_client_rect().top - top, behavior: :instant)
  if shows_focus and document.active_element is some(focused) {
    focused.scroll_into_view(block: :nearest, behavior: :instant)
  }
}

pub fn next_focus(blur: BasicEvent) -> Element? {
  browser.event_of(blur.handle)?.as<FocusEvent>()?.related_target?.as<Element>()
}

// Scrolling stops at whole pixels, so an edge may be out by less than one.
fn is_in_view(element: Element) -> Bool {
  box = element.get_bounding_client_rect()
  box.top > -1.0 and box.bottom < F64(window.inner_height) + 1.0
}
