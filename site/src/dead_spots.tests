// A second press where "Skip to the score" or "Open the logbook" just was.
import test_tabs { BoundingBox, BrowserTab, css, wait }
import ./helpers { glimpse, open_by_touch, stroke }

with test_tabs

// The first beaches are passed with reduced motion, and the grains of the last are left falling.
fn start_sieving(width: Int, height: Int, beach: Int = 1) -> BrowserTab {
  tab = open_by_touch(width, height)
  for _ in 1..beach {
    glimpse(tab)
    for button in ["Sieve both", "Next beach"] { tab.click(button) }
  }

  tab.set_reduced_motion(false)
  glimpse(tab)
  tab.click("Sieve both")
  tab
}

fn point_in(box: BoundingBox, across: F64, down: F64) -> (F64, F64) {
  (box.x + across * box.width, box.y + down * box.height)
}

fn is_at(tab: BrowserTab, target: Str, point: (F64, F64)) -> Bool {
  tab.bounding_box(target).overlaps(BoundingBox { x: point.0, y: point.1, width: 1, height: 1 })
}

test "a slow second tap on Skip to the score doesn't throw the card away" {
  tab = start_sieving(390, 664)
  tab.scroll_by(css("main"), 0.0, 5000.0)
  spot = point_in(tab.bounding_box("Skip to the score"), 0.8, 0.8)
  stroke(tab, spot, [])
  wait(800ms)
  expect is_at(tab, "Next beach", spot)
  stroke(tab, spot, [])
  expect tab.is_visible("Turtle Notch") and tab.texts(css(".total")) == ["36"]
  wait(1.2s)
  stroke(tab, spot, [])
  expect tab.is_visible("Cowrie Cove")
}

test "a slow second tap on Open the logbook doesn't end the walk, and keys work at once" {
  set_time_limit(120s)
  tab = start_sieving(820, 1106, beach: 5)
  tab.tap("Skip to the score")
  wait(2s)
  spot = point_in(tab.bounding_box("Open the logbook"), 0.5, 0.5)
  stroke(tab, spot, [])
  wait(800ms)
  expect is_at(tab, "Walk on", spot)
  stroke(tab, spot, [])
  expect tab.count(css(".logbook")) == 1 and tab.texts(css(".total")) == ["184"]
  for key in ["tab", "tab", "enter"] { tab.press(key) }

  expect tab.is_visible("Pandanus Bay")
}
