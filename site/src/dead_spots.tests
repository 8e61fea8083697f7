// A second press where "Skip to the score" or "Open the logbook" just was.
import test_tabs { BoundingBox, BrowserTab, css, wait }
import ./helpers { open_by_touch, pass_beaches, start_sieving }
import ./window_helpers { scrolled, stroke }

with test_tabs

fn point_in(box: BoundingBox, across: F64, down: F64) -> (F64, F64) {
  (box.x + across * box.width, box.y + down * box.height)
}

fn is_at(tab: BrowserTab, target: Str, point: (F64, F64)) -> Bool {
  tab.bounding_box(target).overlaps(BoundingBox { x: point.0, y: point.1, width: 1, height: 1 })
}

test "a slow second tap on Skip to the score doesn't throw the card away" {
  tab = open_by_touch(390, 664, reduces_motion: false)
  start_sieving(tab)
  tab.scroll_by(css("main"), 0.0, 5000.0)
  spot = point_in(tab.bounding_box("Skip to the score"), 0.8, 0.8)
  stroke(tab, spot, [])
  wait(800ms)
  expect is_at(tab, "Next beach", spot)
  stroke(tab, spot, [])
  expect tab.is_visible("Turtle Notch") and tab.texts(css(".total")) == ["36"]
  wait(1.2s)
  stroke(tab, spot, [])
  expect tab.is_visible("Cowrie Cove")
}

test "a slow second tap on Open the logbook doesn't end the walk, and keys work at once" {
  set_time_limit(120s)
  tab = open_by_touch(820, 1106, reduces_motion: false)
  pass_beaches(tab, 4)
  start_sieving(tab)
  tab.tap("Skip to the score")
  wait(2s)
  spot = point_in(tab.bounding_box("Open the logbook"), 0.5, 0.5)
  stroke(tab, spot, [])
  wait(800ms)
  expect is_at(tab, "Walk on", spot)
  stroke(tab, spot, [])
  expect tab.count(css(".logbook")) == 1 and tab.texts(css(".total")) == ["184"]
  for key in ["tab", "tab", "enter"] { tab.press(key) }

  expect tab.is_visible("Pandanus Bay")
}

fn press_at(tab: BrowserTab, point: (F64, F64), by_touch: Bool) {
  if by_touch {
    stroke(tab, point, [])
    return
  }

  tab.point_at(css("html"), point.0, point.1 + scrolled(tab))
  tab.pointer_down()
  tab.pointer_up()
}

// All the words and controls on the page, where it's scrolled to, and what has the focus.
fn state_of(tab: BrowserTab) -> (Text, F64, Text) {
  (tab.screen(), scrolled(tab), tab.name_of(css(":focus")))
}

// Presses the button, and then its middle and corners until 1.45 seconds have passed.
fn expect_nothing_more_from(tab: BrowserTab, button: Str, by_touch: Bool) {
  // Any sooner, and Stet could drop this press as the second half of the one before.
  wait(600ms)
  tab.scroll_by(css("main"), 0.0, 5000.0)
  tab.focus(button)
  box = tab.bounding_box(button)
  press_at(tab, point_in(box, 0.5, 0.5), by_touch)
  wait(450ms)
  expect not tab.is_visible(button)
  before = state_of(tab)
  for (across, down) in [(0.005, 0.05), (0.995, 0.05), (0.005, 0.95), (0.995, 0.95), (0.5, 0.5)] {
    wait(200ms)
    press_at(tab, point_in(box, across, down), by_touch)
    expect state_of(tab) == before
  }

  wait(100ms)
}

test "for a second and a half, no press where either button was does anything, whatever is there" {
  set_time_limit(120s)
  (width, height, by_touch) =
    each((390, 664, true), (820, 1106, true), (844, 340, false), (1280, 800, false))
  tab = open_by_touch(width, height, reduces_motion: false)
  pass_beaches(tab, 4)
  start_sieving(tab)
  expect_nothing_more_from(tab, "Skip to the score", by_touch)
  for button in ["Practice", "Check this try"] { tab.click(button) }

  expect_nothing_more_from(tab, "Skip to the score", by_touch)
  tab.click("Back")
  expect_nothing_more_from(tab, "Open the logbook", by_touch)
}

test "a press works at once beside the place, or after a key, and on it after a second and a half" {
  set_time_limit(120s)
  way = each("beside", "after a key", "later")
  tab = open_by_touch(390, 664, reduces_motion: false)
  start_sieving(tab)
  tab.scroll_by(css("main"), 0.0, 5000.0)
  skip = tab.bounding_box("Skip to the score")
  spot = point_in(skip, 0.8, 0.8)
  if way == "after a key" {
    tab.press_in("Skip to the score", "enter")
  } else {
    stroke(tab, spot, [])
  }

  if way == "later" { wait(1.55s) }
  if way == "beside" { tab.scroll_by(css("main"), 0.0, -20.0) }
  target = if way == "beside" { (spot.0, skip.y + skip.height + 4.0) } else { spot }
  expect is_at(tab, "Next beach", target)
  press_at(tab, target, false)
  expect tab.is_visible("Cowrie Cove")
}

test "when Skip to the score goes away by itself, a tap where it was works at once" {
  tab = open_by_touch(390, 664, reduces_motion: false)
  start_sieving(tab)
  wait(5s)
  tab.scroll_by(css("main"), 0.0, 5000.0)
  spot = point_in(tab.bounding_box("Skip to the score"), 0.8, 0.8)
  wait(600ms)
  expect not tab.is_visible("Skip to the score")
  tab.scroll_by(css("main"), 0.0, tab.bounding_box("Next beach").y + 20.0 - spot.1)
  expect is_at(tab, "Next beach", spot)
  stroke(tab, spot, [])
  expect tab.is_visible("Cowrie Cove")
}
