// What's on the screen in practice, and when the page scrolls to keep it there.
import test_tabs { BoundingBox, BrowserTab, css, role, wait }
import ./helpers {
  glimpse, notch_of, notches, open_by_touch, open_game, sieve_and_practice, sliders,
}
import ./window_helpers { is_on_screen, place_of, scrolled, stroke, windows }

with test_tabs

fn expect_both_pinches(tab: BrowserTab, width: Int, height: Int) {
  (beach, mix) = (tab.bounding_box(css("#picture-beach")), tab.bounding_box(css("#picture-mix")))
  expect is_on_screen(beach, width, height) and is_on_screen(mix, width, height)
  expect (beach.width - mix.width).abs() < 0.1 and not beach.overlaps(mix)

  // Shrinking them to specks would fit them too.
  expect beach.width >= min(0.2 * F64(width), 0.5 * F64(height))
}

// The ring reaches 4 pixels beyond the dial, as site/test/focus_ring.py finds.
fn expect_dial_and_both_pinches(tab: BrowserTab, width: Int, height: Int) {
  dial = tab.bounding_box(css(".dials :focus"))
  ring = BoundingBox {
    x: dial.x - 4.0,
    y: dial.y - 4.0,
    width: dial.width + 8.0,
    height: dial.height + 8.0,
  }

  expect is_on_screen(ring, width, height) and not ring.overlaps(tab.bounding_box(css(".tray")))
  expect_both_pinches(tab, width, height)
}

test "in practice, the dial that has the focus is on the screen with its ring and both pinches" {
  set_time_limit(120s)
  all = windows + [(390, 740), (844, 340), (1280, 800), (540, 320), (992, 641), (1366, 625)]
  (width, height) = all[each(0..all.size)]
  tab = open_game()
  tab.resize(width, height)
  sieve_and_practice(tab)

  // These two have no room for the heading over both the loupes and a dial.
  if not [(540, 320), (992, 641)].has((width, height)) {
    for words in [css("h1"), css("hgroup p"), "Back"] {
      expect is_on_screen(tab.bounding_box(words), width, height)
    }
  }

  for key in List.filled(4, "tab") + List.filled(4, "shift+tab") {
    expect_dial_and_both_pinches(tab, width, height)
    tab.press(key)
  }

  expect_dial_and_both_pinches(tab, width, height)
  expect not tab.overflows_horizontally(css("html, .panel, .samples"))

  // Scrolling by hand can hide the dial, but only until it's turned.
  for (dial, distance) in [("Grain size", 5000.0), ("Where rock begins", -5000.0)] {
    tab.focus(dial)
    tab.scroll_by(css("#picture-mix"), 0.0, distance)
    expect_both_pinches(tab, width, height)
    tab.press("right")
    expect_dial_and_both_pinches(tab, width, height)
  }

  for button in ["Check this try", "Skip to the score", "Adjust"] { tab.click(button) }

  expect_dial_and_both_pinches(tab, width, height)
  tab.click("Back")
  expect is_on_screen(tab.bounding_box("Practice"), width, height)
}

test "in practice, the dial and both pinches stay on the screen as the phone is turned" {
  tab = open_game()
  tab.resize(390, 740)
  sieve_and_practice(tab)
  tab.focus("Where rock begins")
  for (width, height) in [(844, 340), (390, 740)] {
    tab.resize(width, height)
    wait(400ms)
    expect_dial_and_both_pinches(tab, width, height)
  }
}

test "in practice, a dial that's pressed while it's half off the screen comes into view" {
  tab = open_game()
  tab.resize(844, 340)
  sieve_and_practice(tab)
  tab.scroll_by(css("#picture-mix"), 0.0, tab.bounding_box("Where coral ends").y - 326.0)
  expect not is_on_screen(tab.bounding_box("Where coral ends"), 844, 340)
  tab.point_at("Where coral ends", 10.0, 7.0)
  tab.pointer_down()
  tab.pointer_up()
  expect tab.is_focused("Where coral ends")
  expect_dial_and_both_pinches(tab, 844, 340)
}

// This is by finger, so that the focus and the scrolling are as a player's would be.
fn tap_into_practice(tab: BrowserTab) {
  glimpse(tab)
  for button in ["Sieve both", "Practice"] { tab.tap(button) }
}

test "at the foot of practice, a thumb that's dragged stays under the finger for the next drag" {
  set_time_limit(120s)
  (width, height) = each((844, 340), (780, 280), (667, 375), (320, 454))
  tab = open_by_touch(width, height)
  tap_into_practice(tab)
  tab.scroll_by(css("#picture-mix"), 0.0, 5000.0)
  foot = scrolled(tab)
  (x, y) = place_of(tab, "Where rock begins", 13)
  stroke(tab, (x, y), [(30.0, 0.0)])
  further = notch_of(tab, "Where rock begins")
  expect scrolled(tab) == foot and further > 13
  stroke(tab, (x + 30.0, y), [(-20.0, 0.0)])
  expect scrolled(tab) == foot and notch_of(tab, "Where rock begins") < further
  expect notches(tab)[..4] == ["10", "10", "10", "7"]
}

test "in practice, the page stays still for any dial that's in view, however near the edge it is" {
  set_time_limit(120s)
  (width, height) = each((844, 340), (780, 280), (320, 454))
  tab = open_by_touch(width, height)
  tap_into_practice(tab)

  // Held upright, the dials slide behind the pinches.
  ceiling = if width < height { tab.bounding_box(css(".tray")).height } else { 0.0 }
  for slider in sliders {
    for (top, is_drag) in [(ceiling + 1.0, true), (F64(height) - 29.0, false)] {
      tab.scroll_by(css("#picture-mix"), 0.0, tab.bounding_box(slider).y - top)
      (before, notch) = (scrolled(tab), notch_of(tab, slider))
      target = if is_drag { notch - 2 } else { notch + 2 }
      (from, to) = (place_of(tab, slider, notch), place_of(tab, slider, target))
      if is_drag { stroke(tab, from, [(to.0 - from.0, 0.0)]) } else { stroke(tab, to, []) }
      expect notch_of(tab, slider) == target and scrolled(tab) == before
    }
  }
}

test "in practice, a half hidden dial that's touched comes into view, and stays under the finger" {
  tab = open_by_touch(844, 340)
  tap_into_practice(tab)
  tab.scroll_by(css("#picture-mix"), 0.0, tab.bounding_box("Where coral ends").y - 326.0)
  stroke(tab, (place_of(tab, "Where coral ends", 2).0, 338.0), [])
  expect tab.value("Where coral ends") == "2"
  expect (tab.bounding_box("Where coral ends").y + 28.0 - 340.0).abs() < 1.0
}

test "a checked try's columns are on the screen, and no button covers them however it's scrolled" {
  set_time_limit(120s)
  (width, height) = each((390, 740), (844, 340), (1280, 800))
  tab = open_game()
  tab.resize(width, height)
  sieve_and_practice(tab)
  tab.click("Check this try")
  wait(6s)
  expect is_on_screen(tab.bounding_box(css("#frame-beach")), width, height)
  expect tab.is_focused(role(:region, "Score"))
  tab.scroll_by(css("main"), 0.0, -5000.0)
  for _ in 0..5 {
    sand = tab.bounding_boxes(css(".sample canvas, .tubes li, .tally"))
    buttons = tab.bounding_boxes(css("button"))
    expect sand.size == 18 and buttons.size >= 8
    expect not buttons.any(button => sand.any(box => box.overlaps(button)))
    tab.scroll_by(css("main"), 0.0, tab.bounding_box(css(".samples")).height / 4.0)
  }

  if width <= 992 { tab.click("Score ↓") }
  expect is_on_screen(tab.bounding_box(css(".total")), width, height)
}
