// A browser wipes its canvases and resets their pens when its graphics process restarts. Each
// canvas has this count as its key, so it's then replaced, and painted again from the start.
import browser

pub var count = 0

// The event doesn't bubble, so it's caught on its way down to the canvas.
pub fn listen() { document.on_contextrestored(_ => @count += 1, capture: true) }
