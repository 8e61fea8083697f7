// The places that the page scrolls itself to.
import browser
import ./fingers

// A focus ring reaches 4 pixels beyond its dial.
const ring_room = 6.0

pub fn to_top() { Window.scroll("html", 0, 0) }

pub fn to_beach() { Window.scroll_into_view("frame-beach") }

// If the card is taller than the window, it's the top that's shown.
pub fn to_score() {
  Window.scroll_into_view("score")
  Window.scroll_into_view("verdict")
}

pub fn to_focused_dial() {
  to_dial(document.query_selector(".dials :focus") else return)
}

// The browser only scrolls to a dial that's tabbed to, and not to one that's pressed while it's
// half hidden, or turned after it has been scrolled away.
pub fn to_dial(slider: Element) {
  dial = slider.get_bounding_client_rect()
  tray = (document.query_selector(".tray") else return).get_bounding_client_rect()
  ceiling = if dial.left < tray.right { tray.bottom } else { 0.0 }

  // Making room for a ring would move a dial that's in view from under a finger.
  room = if fingers.are_on(slider) { 0.0 } else { ring_room }
  hidden_above = max(ceiling - (dial.top - room), 0.0)
  hidden_below = max(dial.bottom + room - F64(window.inner_height), 0.0)
  window.scroll_by(0, hidden_below - hidden_above)
}
