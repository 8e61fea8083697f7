import test_tabs { BoundingBox, BrowserTab, css, role, wait }
import ./helpers {
  glimpse, open_game, set_dials, sieve_and_practice, sieve_untouched, sliders, start_sieving,
}
import ./recipe { Recipe, middling }

with test_tabs

// Phones either way up, parts of a laptop's screen, a tablet and a short desktop window.
const windows: List<(Int, Int)> = [
  (320, 568), (375, 667), (568, 320), (844, 390), (500, 400), (641, 641), (960, 700), (768, 950),
  (1024, 400),
]

fn is_on_screen(box: BoundingBox, width: Int, height: Int) -> Bool {
  0.0 <= box.x <= F64(width) - box.width and 0.0 <= box.y <= F64(height) - box.height
}

fn expect_whole_look(tab: BrowserTab, width: Int, height: Int) {
  wait(400ms)
  loupe = tab.bounding_box(css("#picture-beach"))
  expect is_on_screen(loupe, width, height)

  // Shrinking the loupe to a speck would fit it too.
  expect loupe.width >= 240.0

  for control in [role(:timer), role(:button, "Seen enough")] {
    box = tab.bounding_box(control)
    expect is_on_screen(box, width, height) and not box.overlaps(loupe)
  }
}

test "both looks show the whole pinch and their timer, at the size that the mix is shown" {
  set_time_limit(120s)
  (width, height) = each(
    (844, 390),
    (667, 375),
    (900, 500),
    (640, 320),
    (568, 320),
    (320, 568),
    (768, 1024),
    (1024, 400),
    (1920, 1080),
  )
  tab = open_game()
  tab.resize(width, height)

  // In a small window, the page has to be scrolled down to reach the second of these.
  for button in ["Let the wave draw back", "One more look"] {
    tab.click(button)
    expect_whole_look(tab, width, height)
    seen_at = tab.bounding_box(css("#picture-beach")).width
    way_out = tab.bounding_box("Seen enough")
    tab.click("Seen enough")
    expect tab.bounding_box(css("#picture-mix")).width == seen_at

    // A click that comes just after the timer has run out mustn't end the beach.
    expect not tab.bounding_box("Sieve both").overlaps(way_out)
  }
}

test "the whole pinch stays on the screen if the phone is turned during a look" {
  tab = open_game()
  tab.resize(390, 844)
  tab.click("Let the wave draw back")
  for (width, height) in [(844, 390), (390, 844)] {
    tab.resize(width, height)
    expect_whole_look(tab, width, height)
  }
}

test "the whole mix stays in view while each dial is turned, and covers none of them" {
  set_time_limit(120s)
  (width, height) = windows[each(0..windows.size)]
  tab = open_game()
  tab.resize(width, height)
  glimpse(tab)
  for dial in sliders + sliders.reversed() {
    tab.press_in(dial, "right")
    (control, mix) = (tab.bounding_box(dial), tab.bounding_box(css("#picture-mix")))
    expect is_on_screen(control, width, height) and is_on_screen(mix, width, height)
    expect not control.overlaps(tab.bounding_box(css(".tray")))
  }

  expect not tab.overflows_horizontally(css("html, .panel"))
}

// Tabs down past the dials and back up. Returns how many times one of them had the focus.
fn expect_mix_while_tabbing(tab: BrowserTab, width: Int, height: Int) -> Int {
  var stops = 0
  for key in List.filled(6, "tab") + List.filled(6, "shift+tab") {
    tab.press(key)
    if tab.count(css(".dials :focus")) == 0 { continue }
    control = tab.bounding_box(css(".dials :focus"))
    expect is_on_screen(control, width, height)
    expect not control.overlaps(tab.bounding_box(css(".tray")))
    expect is_on_screen(tab.bounding_box(css("#picture-mix")), width, height)
    stops += 1
  }

  stops
}

test "a short window keeps the whole mix in view as the focus goes down the dials and back" {
  tab = open_game()
  tab.resize(844, 340)
  glimpse(tab)
  expect expect_mix_while_tabbing(tab, 844, 340) == 9 and tab.is_focused("Grain size")
}

// With the page scrolled to either end, a press can put the focus on any dial that shows.
fn expect_mix_at_both_ends(tab: BrowserTab, width: Int, height: Int) {
  for distance in [5000.0, -5000.0] {
    tab.scroll_by(css("#picture-mix"), 0.0, distance)
    expect is_on_screen(tab.bounding_box(css("#picture-mix")), width, height)
  }
}

test "wherever a dial can have the focus, before a look or after, the whole mix is in view" {
  set_time_limit(120s)
  all = windows + [(320, 700), (568, 340), (844, 340), (1366, 625), (1024, 641)]
  (width, height) = all[each(0..all.size)]
  tab = open_game()
  tab.set_reduced_motion(true)
  tab.resize(width, height)

  // Before the first look, a window that shows one loupe at a time is showing the beach's.
  has_both_loupes = width > 640 and height > 640
  expect (expect_mix_while_tabbing(tab, width, height) > 0) == has_both_loupes
  if has_both_loupes { expect_mix_at_both_ends(tab, width, height) }

  for button in ["Let the wave draw back", "One more look"] {
    tab.click(button)
    tab.click("Seen enough")
    expect is_on_screen(tab.bounding_box(css("#picture-mix")), width, height)
    expect expect_mix_while_tabbing(tab, width, height) >= 9
    expect_mix_at_both_ends(tab, width, height)
  }
}

test "a phone stays on the columns when the last grain has landed" {
  tab = open_game()
  tab.resize(390, 844)
  start_sieving(tab)
  wait(6s)
  expect tab.is_visible("Next beach")
  expect is_on_screen(tab.bounding_box(css("#frame-beach")), 390, 844)
}

test "the columns, the picked grains and the score are each on the screen when they're asked for" {
  set_time_limit(120s)
  (width, height) = windows[each(0..windows.size)]
  tab = open_game()
  tab.resize(width, height)
  start_sieving(tab)
  for time in [2s, 4s] {
    wait(time)
    expect is_on_screen(tab.bounding_box(css("#frame-beach")), width, height)
  }

  expect tab.is_focused(role(:region, "Score")) and not tab.overflows_horizontally(css(".tubes li"))
  if width <= 992 {
    expect is_on_screen(tab.bounding_box("Score ↓"), width, height)
    tab.click("Score ↓")
    expect is_on_screen(tab.bounding_box(css(".total")), width, height)
  }

  for button in ["Show the big grains", "Show the bright grains"] {
    tab.click(button)
    expect is_on_screen(tab.bounding_box(css("#frame-beach")), width, height)
  }

  tab.click("Next beach")
  start_sieving(tab)
  tab.click("Skip to the score")
  expect is_on_screen(tab.bounding_box(css(".total")), width, height)
}

fn expect_score_button_beside_sand(tab: BrowserTab, width: Int, height: Int) {
  button = tab.bounding_box("Score ↓")
  expect is_on_screen(button, width, height)
  boxes = tab.bounding_boxes(css(".sample canvas, .tubes li, .tally"))
  expect boxes.size >= 2 and boxes.filter(box => box.overlaps(button)).is_empty()
}

test "a phone's Score button is clear of the mix's last column" {
  tab = open_game()
  tab.resize(390, 740)
  glimpse(tab)
  set_dials(tab, Recipe { ..middling, size: 16, variety: 15 })
  tab.click("Sieve both")
  wait(6s)
  expect is_on_screen(tab.bounding_box(css("#frame-beach")), 390, 740)
  expect_score_button_beside_sand(tab, 390, 740)
}

test "the Score button stays on the screen and off the sand, however far that's scrolled" {
  set_time_limit(120s)
  tab = open_game()
  tab.set_reduced_motion(true)
  start_sieving(tab)
  tab.click(each("Loupes", "By size", "By roundness", "By ingredient"))

  // A taller phone has wider columns, and 992 is the widest window that has the button.
  for (width, height) in windows.filter(window => window.0 <= 992) + [(412, 915), (992, 641)] {
    tab.resize(width, height)
    tab.scroll_by(css("main"), 0.0, -5000.0)
    for _ in 0..4 {
      expect_score_button_beside_sand(tab, width, height)
      tab.scroll_by("Score ↓", 0.0, tab.bounding_box(css(".samples")).height / 4.0)
    }

    expect not tab.overflows_horizontally(css("html, .samples"))
  }
}

test "with reduced motion, each beach's columns and then the logbook open on the screen" {
  set_time_limit(120s)
  (width, height) = each((375, 667), (844, 390))
  tab = open_game()
  tab.resize(width, height)
  tab.set_reduced_motion(true)
  for number in 1..=5 {
    start_sieving(tab)
    wait(400ms)
    expect is_on_screen(tab.bounding_box(css("#frame-beach")), width, height)
    tab.click(if number < 5 { "Next beach" } else { "Open the logbook" })
  }

  expect is_on_screen(tab.bounding_box(css(".logbook tbody tr:first-child")), width, height)
  expect tab.is_focused(role(:region, "Your walk"))
}

test "the score doesn't take the focus from a control that's in use" {
  tab = open_game()
  start_sieving(tab)
  wait(2s)
  tab.focus("Give every grain equal room")
  wait(4s)
  expect tab.is_visible("Next beach") and tab.is_focused("Give every grain equal room")
}

test "a small phone held upright keeps the whole mix in view while the ingredients are set" {
  tab = open_game()
  tab.resize(375, 553)
  glimpse(tab)
  tab.press_in("Where coral ends", "right")
  expect is_on_screen(tab.bounding_box(css("#picture-mix")), 375, 553)
}

fn expect_both_pinches(tab: BrowserTab, width: Int, height: Int) {
  (beach, mix) = (tab.bounding_box(css("#picture-beach")), tab.bounding_box(css("#picture-mix")))
  expect is_on_screen(beach, width, height) and is_on_screen(mix, width, height)
  expect (beach.width - mix.width).abs() < 0.1 and not beach.overlaps(mix)

  // Shrinking them to specks would fit them too.
  expect beach.width >= min(0.2 * F64(width), 0.5 * F64(height))
}

// The ring reaches 4 pixels beyond the dial, as site/test/focus_ring.py finds.
fn expect_dial_and_both_pinches(tab: BrowserTab, width: Int, height: Int) {
  dial = tab.bounding_box(css(".dials :focus"))
  ring = BoundingBox {
    x: dial.x - 4.0,
    y: dial.y - 4.0,
    width: dial.width + 8.0,
    height: dial.height + 8.0,
  }

  expect is_on_screen(ring, width, height) and not ring.overlaps(tab.bounding_box(css(".tray")))
  expect_both_pinches(tab, width, height)
}

test "in practice, the dial that has the focus is on the screen with its ring and both pinches" {
  set_time_limit(120s)
  all = windows + [(390, 740), (844, 340), (1280, 800), (540, 320), (992, 641), (1366, 625)]
  (width, height) = all[each(0..all.size)]
  tab = open_game()
  tab.resize(width, height)
  sieve_and_practice(tab)

  // These two have no room for the heading over both the loupes and a dial.
  if not [(540, 320), (992, 641)].has((width, height)) {
    for words in [css("h1"), css("hgroup p"), "Back"] {
      expect is_on_screen(tab.bounding_box(words), width, height)
    }
  }

  for key in List.filled(4, "tab") + List.filled(4, "shift+tab") {
    expect_dial_and_both_pinches(tab, width, height)
    tab.press(key)
  }

  expect_dial_and_both_pinches(tab, width, height)
  expect not tab.overflows_horizontally(css("html, .panel, .samples"))

  // Scrolling by hand can hide the dial, but only until it's turned.
  for (dial, distance) in [("Grain size", 5000.0), ("Where rock begins", -5000.0)] {
    tab.focus(dial)
    tab.scroll_by(css("#picture-mix"), 0.0, distance)
    expect_both_pinches(tab, width, height)
    tab.press("right")
    expect_dial_and_both_pinches(tab, width, height)
  }

  for button in ["Check this try", "Skip to the score", "Adjust"] { tab.click(button) }

  expect_dial_and_both_pinches(tab, width, height)
  tab.click("Back")
  expect is_on_screen(tab.bounding_box("Practice"), width, height)
}

test "in practice, the dial and both pinches stay on the screen as the phone is turned" {
  tab = open_game()
  tab.resize(390, 740)
  sieve_and_practice(tab)
  tab.focus("Where rock begins")
  for (width, height) in [(844, 340), (390, 740)] {
    tab.resize(width, height)
    wait(400ms)
    expect_dial_and_both_pinches(tab, width, height)
  }
}

test "in practice, a dial that's pressed while it's half off the screen comes into view" {
  tab = open_game()
  tab.resize(844, 340)
  sieve_and_practice(tab)
  tab.scroll_by(css("#picture-mix"), 0.0, tab.bounding_box("Where coral ends").y - 326.0)
  expect not is_on_screen(tab.bounding_box("Where coral ends"), 844, 340)
  tab.point_at("Where coral ends", 10.0, 7.0)
  tab.pointer_down()
  tab.pointer_up()
  expect tab.is_focused("Where coral ends")
  expect_dial_and_both_pinches(tab, 844, 340)
}

test "a checked try's columns are on the screen, and no button covers them however it's scrolled" {
  set_time_limit(120s)
  (width, height) = each((390, 740), (844, 340), (1280, 800))
  tab = open_game()
  tab.resize(width, height)
  sieve_and_practice(tab)
  tab.click("Check this try")
  wait(6s)
  expect is_on_screen(tab.bounding_box(css("#frame-beach")), width, height)
  expect tab.is_focused(role(:region, "Score"))
  tab.scroll_by(css("main"), 0.0, -5000.0)
  for _ in 0..5 {
    sand = tab.bounding_boxes(css(".sample canvas, .tubes li, .tally"))
    buttons = tab.bounding_boxes(css("button"))
    expect sand.size == 18 and buttons.size >= 8
    expect not buttons.any(button => sand.any(box => box.overlaps(button)))
    tab.scroll_by(css("main"), 0.0, tab.bounding_box(css(".samples")).height / 4.0)
  }

  if width <= 992 { tab.click("Score ↓") }
  expect is_on_screen(tab.bounding_box(css(".total")), width, height)
}

test "the logbook shows each row's Practice without scrolling sideways, and Back finds that row" {
  set_time_limit(120s)
  tab = open_game()
  for way_on in List.filled(4, "Next beach") + ["Open the logbook"] {
    sieve_untouched(tab)
    expect not tab.overflows_horizontally(css(".scorecard, .scorecard button"))
    tab.click(way_on)
  }

  for (width, height) in [(390, 740), (320, 568), (844, 340), (1024, 700)] {
    tab.resize(width, height)
    tab.scroll_by(css("main"), 0.0, -5000.0)
    buttons = tab.bounding_boxes(css(".logbook button"))
    expect buttons.size == 5 and buttons.all(box => 0.0 <= box.x <= F64(width) - box.width)
    expect not tab.overflows_horizontally(css("html"))
    for button in ["Practice at Manta Landing", "Back"] { tab.click(button) }

    expect is_on_screen(tab.bounding_box("Practice at Manta Landing"), width, height)
  }
}
