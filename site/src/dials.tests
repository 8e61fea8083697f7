// The dials under a finger.
import test_tabs { BrowserTab, TestColor, css, wait }
import ./helpers {
  colors_in, glimpse, notches, open_by_touch, scrolled, set_dials, stroke, turtle_notch,
}

with test_tabs

fn grains_of_mix(tab: BrowserTab) -> List<TestColor> {
  wait(400ms)
  colors_in(tab, css("#picture-mix"))
}

fn open_right_mix(width: Int, height: Int) -> BrowserTab {
  tab = open_by_touch(width, height)
  glimpse(tab)
  set_dials(tab, turtle_notch)
  tab.scroll_by(css("#picture-mix"), 0.0, -5000.0)
  tab
}

// Where the middle of a slider's thumb is at this notch. A thumb is 20 pixels wide.
fn place_of(tab: BrowserTab, dial: Str, notch: Int) -> (F64, F64) {
  box = tab.bounding_box(dial)
  (box.x + 10.0 + (box.width - 20.0) * F64(notch) / 20.0, box.y + box.height / 2.0)
}

test "a swipe up from Variety's track only scrolls, and the right mix still scores 100" {
  tab = open_right_mix(390, 664)
  grains = grains_of_mix(tab)
  stroke(tab, (300.0, place_of(tab, "Variety", 3).1), [(0.0, -120.0)])
  expect scrolled(tab) > 60.0
  expect tab.value("Variety") == "3" and grains_of_mix(tab) == grains
  tab.tap("Sieve both")
  expect tab.texts(css(".total")) == ["100"]
}

test "a tap or a sideways drag sets that dial alone, and doesn't scroll" {
  tab = open_right_mix(390, 664)
  grains = grains_of_mix(tab)
  (tapped, dropped) = (place_of(tab, "Variety", 17), place_of(tab, "Variety", 13))
  stroke(tab, tapped, [])
  expect notches(tab) == ["16", "17", "3", "4", "13"] and grains_of_mix(tab) != grains
  stroke(tab, tapped, [(dropped.0 - tapped.0, 0.0)])
  expect notches(tab) == ["16", "13", "3", "4", "13"] and scrolled(tab) == 0.0
}
