import test_tabs { css }
import ./helpers { open_game }

with test_tabs

test "the guide shows on arriving and while the walk's mix is made, in a window with room for it" {
  set_time_limit(120s)
  (width, height, has_room) = each(
    (1280, 800, true),
    (993, 800, true),
    (1280, 641, true),
    (992, 800, false),
    (1280, 640, false),
  )
  tab = open_game()
  tab.resize(width, height)
  expect tab.is_visible(css(".field-guide")) == has_room
  for (button, is_wanted) in [
    ("Let the wave draw back", false),
    ("Seen enough", true),
    ("Sieve both", false),
    ("Skip to the score", false),
    ("Practice", false),
  ] {
    tab.press_in(button, "enter")
    expect tab.is_visible(css(".field-guide")) == (has_room and is_wanted)
  }

  expect tab.is_visible("Check this try")
}
