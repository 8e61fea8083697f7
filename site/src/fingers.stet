// Tells a swipe that starts on a dial from a tap or a drag. The browser turns a slider as soon as
// a finger lands on it, so that turn is held back until it's known what the finger is doing.
import browser

// A touch is a tap for as long as it stays near where it landed.
type Gesture = tap | drag | swipe

// In pixels. It's no less than Chromium waits before scrolling, so a drag can't become a scroll.
const tap_radius = 15.0

data Finger {
  slider: HTMLInputElement,
  x: F64,
  y: F64,
  // The slider's value when the finger landed, and the one that's being held back.
  kept: Text,
  held_back: Text? = none,
  gesture: Gesture = :tap,
}

// A thumb of the blend can only go all the way to the other while it has the focus, which a finger
// doesn't give it. It's given up afterward, or every tap between the two would go to that thumb.
fn Finger.is_dragging_blend(self) -> Bool { @gesture == :drag and @slider.matches(".blend input") }

// The fingers that are on a slider, by the browser's number for each.
var fingers = Map<Int, Finger>()

pub fn watch(dials: HTMLElement) {
  dials.on_touchstart(event => for touch in event.changed_touches { land(touch) }, passive: true)
  dials.on_touchmove(event => for touch in event.changed_touches { slide(touch) }, passive: true)
  dials.on_touchend(event => for touch in event.changed_touches { lift(touch) })
  dials.on_touchcancel(event => for touch in event.changed_touches { forget(touch) })
  dials.on_pointercancel(_ => give_way_to_scrolling())
  dials.on_input(event => hold_back(event), capture: true)
}

pub fn are_on(slider: Element) -> Bool { @fingers.any((_, finger) => finger.slider == slider) }

fn land(touch: Touch) {
  slider = touch.target.as<HTMLInputElement>() else return
  @fingers[touch.identifier] = Finger {
    slider,
    x: touch.client_x,
    y: touch.client_y,
    kept: slider.value,
  }
}

fn slide(touch: Touch) {
  edit finger = @fingers.get(touch.identifier) else return
  (across, down) = (touch.client_x - finger.x, touch.client_y - finger.y)
  if finger.gesture != :tap or across.hypot(down) <= tap_radius { return }
  finger.gesture = if across.abs() > down.abs() { :drag } else { :swipe }
  if finger.is_dragging_blend() { finger.slider.focus(prevent_scroll: true) }
}

// A phone may start to scroll before a finger has left the tap's radius.
fn give_way_to_scrolling() {
  for _, edit finger in @fingers { finger.gesture = :swipe }
}

fn hold_back(turn: Event) {
  slider = turn.target?.as<HTMLInputElement>() else return

  // This is a tap's turn, which `lift` is passing on.
  if not turn.is_trusted { return }
  for _, edit finger in @fingers {
    if finger.slider != slider or finger.gesture == :drag { continue }
    turn.stop_propagation()
    finger.held_back = slider.value
    slider.value = finger.kept
  }
}

action lift(touch: Touch) {
  overlap if running

  // Its last move may not have been reported.
  slide(touch)
  finger = @fingers.get(touch.identifier) else return
  if finger.gesture == :tap
      and finger.held_back is some(value)
      and finger.slider.matches(":enabled") {
    finger.slider.value = value
    _ = await finger.slider.dispatch_event(Event("input", bubbles: true))
  }

  forget(touch)
}

fn forget(touch: Touch) {
  finger = @fingers.swap_remove(touch.identifier) else return
  if finger.is_dragging_blend() { finger.slider.blur() }
}
