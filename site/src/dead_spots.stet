// A button that gives way to other controls leaves a dead spot where it was, so that a slow second
// press can't land on one of them.
import browser

const lifetime = 1.5s

// In pixels from the window's top left corner, since the page may scroll but the finger won't.
data Spot { left: F64, top: F64, width: F64, height: F64 }

// The oldest comes first.
var spots = List<Spot>()

// A click that a key made has no count.
pub fn leave_after(click: PointerEvent) {
  if click.click_count == 0 { return }
  button =
    browser.event_of(click.handle)?.target?.as<HTMLElement>() else panic("a click has a target")

  // A button is drawn a little smaller while it's pressed, about the same middle.
  (width, height) = (F64(button.offset_width), F64(button.offset_height))
  left = click.client_x - click.x + (click.width - width) / 2.0
  top = click.client_y - click.y + (click.height - height) / 2.0
  keep(Spot { left, top, width, height })
}

action keep(spot: Spot) {
  overlap if running

  @spots.push(spot)
  await sleep(lifetime)
  _ = @spots.remove(0)
}

// Each covers what's under it, and doesn't let a press move the focus.
pub view DeadSpots() {
  for i, spot in @spots key i {
    <div
      class="dead-spot"
      style.left="{spot.left}px"
      style.top="{spot.top}px"
      style.width="{spot.width}px"
      style.height="{spot.height}px"
      on.mousedown={event.prevent_default()}
    ></div>
  }
}
