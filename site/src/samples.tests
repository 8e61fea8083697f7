import test_tabs { BoundingBox, BrowserTab, css, role, wait }
import ./helpers { glimpse, open_game }

with test_tabs

fn is_on_screen(box: BoundingBox, width: Int, height: Int) -> Bool {
  0.0 <= box.x <= F64(width) - box.width and 0.0 <= box.y <= F64(height) - box.height
}

fn expect_whole_look(tab: BrowserTab, width: Int, height: Int) {
  wait(400ms)
  loupe = tab.bounding_box(css("#picture-beach"))
  expect is_on_screen(loupe, width, height)

  // Shrinking the loupe to a speck would fit it too.
  expect loupe.width >= 240.0

  for control in [role(:timer), role(:button, "Seen enough")] {
    box = tab.bounding_box(control)
    expect is_on_screen(box, width, height) and not box.overlaps(loupe)
  }
}

test "both looks show the whole pinch and their timer, at the size that the mix is shown" {
  set_time_limit(120s)
  (width, height) = each(
    (844, 390),
    (667, 375),
    (900, 500),
    (640, 320),
    (568, 320),
    (320, 568),
    (768, 1024),
    (1024, 400),
    (1920, 1080),
  )
  tab = open_game()
  tab.resize(width, height)

  // In a small window, the page has to be scrolled down to reach the second of these.
  for button in ["Let the wave draw back", "One more look"] {
    tab.click(button)
    expect_whole_look(tab, width, height)
    seen_at = tab.bounding_box(css("#picture-beach")).width
    way_out = tab.bounding_box("Seen enough")
    tab.click("Seen enough")
    expect tab.bounding_box(css("#picture-mix")).width == seen_at

    // A click that comes just after the timer has run out mustn't end the beach.
    expect not tab.bounding_box("Sieve both").overlaps(way_out)
  }
}

test "the whole pinch stays on the screen if the phone is turned during a look" {
  tab = open_game()
  tab.resize(390, 844)
  tab.click("Let the wave draw back")
  for (width, height) in [(844, 390), (390, 844)] {
    tab.resize(width, height)
    expect_whole_look(tab, width, height)
  }
}

test "a phone on its side keeps the whole mix in view while each dial is turned" {
  (width, height) = each((844, 390), (568, 320))
  tab = open_game()
  tab.resize(width, height)
  glimpse(tab)
  for dial in ["Grain size", "Variety", "Roundness", "Where coral ends", "Where rock begins"] {
    tab.press_in(dial, "right")
    expect is_on_screen(tab.bounding_box(dial), width, height)
    expect is_on_screen(tab.bounding_box(css("#picture-mix")), width, height)
  }

  expect not tab.overflows_horizontally(css("html, .panel"))
}

test "a phone stays on the columns when the last grain has landed" {
  tab = open_game()
  tab.resize(390, 844)
  glimpse(tab)
  tab.click("Sieve both")
  wait(6s)
  expect tab.is_visible("Next beach")
  expect is_on_screen(tab.bounding_box(css("#frame-beach")), 390, 844)
}
