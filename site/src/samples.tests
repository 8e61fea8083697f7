// How the loupes fit each window, during a look and while the walk's mix is made.
import test_tabs { BrowserTab, css, role, wait }
import ./canvas_helpers { shows_sand }
import ./helpers { glimpse, open_game, sliders }
import ./window_helpers { is_on_screen, windows }

with test_tabs

fn expect_whole_look(tab: BrowserTab, width: Int, height: Int) {
  wait(400ms)
  loupe = tab.bounding_box(css("#picture-beach"))
  expect is_on_screen(loupe, width, height)

  // Shrinking the loupe to a speck would fit it too.
  expect loupe.width >= 240.0

  for control in [role(:timer), role(:button, "Seen enough")] {
    box = tab.bounding_box(control)
    expect is_on_screen(box, width, height) and not box.overlaps(loupe)
  }
}

test "both looks show the whole pinch and their timer, at the size that the mix is shown" {
  set_time_limit(120s)
  (width, height) = each(
    (844, 390),
    (667, 375),
    (900, 500),
    (640, 320),
    (568, 320),
    (320, 568),
    (768, 1024),
    (1024, 400),
    (1920, 1080),
  )
  tab = open_game()
  tab.resize(width, height)

  // In a small window, the page has to be scrolled down to reach the second of these.
  for button in ["Let the wave draw back", "One more look"] {
    tab.click(button)
    expect_whole_look(tab, width, height)
    seen_at = tab.bounding_box(css("#picture-beach")).width
    way_out = tab.bounding_box("Seen enough")
    tab.click("Seen enough")
    expect tab.bounding_box(css("#picture-mix")).width == seen_at

    // A click that comes just after the timer has run out mustn't end the beach.
    expect not tab.bounding_box("Sieve both").overlaps(way_out)
  }
}

test "the whole pinch stays on the screen if the phone is turned during a look" {
  tab = open_game()
  tab.resize(390, 844)
  tab.click("Let the wave draw back")
  for (width, height) in [(844, 390), (390, 844)] {
    tab.resize(width, height)
    expect_whole_look(tab, width, height)
  }
}

test "the whole mix stays in view while each dial is turned, and covers none of them" {
  set_time_limit(120s)
  (width, height) = windows[each(0..windows.size)]
  tab = open_game()
  tab.resize(width, height)
  glimpse(tab)
  for dial in sliders + sliders.reversed() {
    tab.press_in(dial, "right")
    (control, mix) = (tab.bounding_box(dial), tab.bounding_box(css("#picture-mix")))
    expect is_on_screen(control, width, height) and is_on_screen(mix, width, height)
    expect not control.overlaps(tab.bounding_box(css(".tray")))
  }

  expect not tab.overflows_horizontally(css("html, .panel"))
}

// Tabs down past the dials and back up. Returns how many times one of them had the focus.
fn expect_mix_while_tabbing(tab: BrowserTab, width: Int, height: Int) -> Int {
  var stops = 0
  for key in List.filled(6, "tab") + List.filled(6, "shift+tab") {
    tab.press(key)
    if tab.count(css(".dials :focus")) == 0 { continue }
    control = tab.bounding_box(css(".dials :focus"))
    expect is_on_screen(control, width, height)
    expect not control.overlaps(tab.bounding_box(css(".tray")))
    expect is_on_screen(tab.bounding_box(css("#picture-mix")), width, height)
    stops += 1
  }

  stops
}

test "a short window keeps the whole mix in view as the focus goes down the dials and back" {
  tab = open_game()
  tab.resize(844, 340)
  glimpse(tab)
  expect expect_mix_while_tabbing(tab, 844, 340) == 9 and tab.is_focused("Grain size")
}

// With the page scrolled to either end, a press can put the focus on any dial that shows.
fn expect_mix_at_both_ends(tab: BrowserTab, width: Int, height: Int) {
  for distance in [5000.0, -5000.0] {
    tab.scroll_by(css("#picture-mix"), 0.0, distance)
    expect is_on_screen(tab.bounding_box(css("#picture-mix")), width, height)
  }
}

test "wherever a dial can have the focus, before a look or after, the whole mix is in view" {
  set_time_limit(120s)
  all = windows + [(320, 700), (568, 340), (844, 340), (1366, 625), (1024, 641)]
  (width, height) = all[each(0..all.size)]
  tab = open_game()
  tab.set_reduced_motion(true)
  tab.resize(width, height)

  // Before the first look, a window that shows one loupe at a time is showing the beach's.
  has_both_loupes = width > 640 and height > 640
  expect (expect_mix_while_tabbing(tab, width, height) > 0) == has_both_loupes
  if has_both_loupes { expect_mix_at_both_ends(tab, width, height) }

  for button in ["Let the wave draw back", "One more look"] {
    tab.click(button)
    tab.click("Seen enough")
    expect is_on_screen(tab.bounding_box(css("#picture-mix")), width, height)
    expect expect_mix_while_tabbing(tab, width, height) >= 9
    expect_mix_at_both_ends(tab, width, height)
  }
}

test "a small phone held upright keeps the whole mix in view while the ingredients are set" {
  tab = open_game()
  tab.resize(375, 553)
  glimpse(tab)
  tab.press_in("Where coral ends", "right")
  expect is_on_screen(tab.bounding_box(css("#picture-mix")), 375, 553)
}

test "a phone shows one loupe at a time, both at one size, and nothing spills sideways" {
  tab = open_game()
  tab.resize(360, 740)
  tab.click("Let the wave draw back")
  expect not tab.is_visible(css("#picture-mix"))
  seen_at = tab.bounding_box(css("#picture-beach")).width
  tab.click("Seen enough")
  expect not tab.is_visible(css("#picture-beach")) and shows_sand(tab, css("#picture-mix"))
  expect tab.bounding_box(css("#picture-mix")).width == seen_at
  expect not tab.overflows_horizontally(css("html"))
  tab.click("Sieve both")
  tab.click("Skip to the score")
  expect tab.is_visible(css("#picture-beach")) and tab.is_visible(css("#picture-mix"))
  expect not tab.overflows_horizontally(css("html"))
}
