// Where the page scrolls to once a beach is sieved.
import test_tabs { css, role, wait }
import ./helpers { open_game, start_sieving }
import ./window_helpers { is_on_screen, windows }

with test_tabs

test "a phone stays on the columns when the last grain has landed" {
  tab = open_game()
  tab.resize(390, 844)
  start_sieving(tab)
  wait(6s)
  expect tab.is_visible("Next beach")
  expect is_on_screen(tab.bounding_box(css("#frame-beach")), 390, 844)
}

test "the columns, the picked grains and the score are each on the screen when they're asked for" {
  set_time_limit(120s)
  (width, height) = windows[each(0..windows.size)]
  tab = open_game()
  tab.resize(width, height)
  start_sieving(tab)
  for time in [2s, 4s] {
    wait(time)
    expect is_on_screen(tab.bounding_box(css("#frame-beach")), width, height)
  }

  expect tab.is_focused(role(:region, "Score")) and not tab.overflows_horizontally(css(".tubes li"))
  if width <= 992 {
    expect is_on_screen(tab.bounding_box("Score ↓"), width, height)
    tab.click("Score ↓")
    expect is_on_screen(tab.bounding_box(css(".total")), width, height)
  }

  for button in ["Show the big grains", "Show the bright grains"] {
    tab.click(button)
    expect is_on_screen(tab.bounding_box(css("#frame-beach")), width, height)
  }

  tab.click("Next beach")
  start_sieving(tab)
  tab.click("Skip to the score")
  expect is_on_screen(tab.bounding_box(css(".total")), width, height)
}

test "with reduced motion, each beach's columns and then the logbook open on the screen" {
  set_time_limit(120s)
  (width, height) = each((375, 667), (844, 390))
  tab = open_game()
  tab.resize(width, height)
  tab.set_reduced_motion(true)
  for number in 1..=5 {
    start_sieving(tab)
    wait(400ms)
    expect is_on_screen(tab.bounding_box(css("#frame-beach")), width, height)
    tab.click(if number < 5 { "Next beach" } else { "Open the logbook" })
  }

  expect is_on_screen(tab.bounding_box(css(".logbook tbody tr:first-child")), width, height)
  expect tab.is_focused(role(:region, "Your walk"))
}
