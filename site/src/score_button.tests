// The "Score ↓" button, which a narrow window shows beside the sieved sand.
import test_tabs { BrowserTab, css, wait }
import ./helpers { glimpse, open_game, set_dials, start_sieving }
import ./recipe { Recipe, middling }
import ./window_helpers { is_on_screen, windows }

with test_tabs

fn expect_score_button_beside_sand(tab: BrowserTab, width: Int, height: Int) {
  button = tab.bounding_box("Score ↓")
  expect is_on_screen(button, width, height)
  boxes = tab.bounding_boxes(css(".sample canvas, .tubes li, .tally"))
  expect boxes.size >= 2 and boxes.filter(box => box.overlaps(button)).is_empty()
}

test "a phone's Score button is clear of the mix's last column" {
  tab = open_game()
  tab.resize(390, 740)
  glimpse(tab)
  set_dials(tab, Recipe { ..middling, size: 16, variety: 15 })
  tab.click("Sieve both")
  wait(6s)
  expect is_on_screen(tab.bounding_box(css("#frame-beach")), 390, 740)
  expect_score_button_beside_sand(tab, 390, 740)
}

test "the Score button stays on the screen and off the sand, however far that's scrolled" {
  set_time_limit(120s)
  tab = open_game()
  tab.set_reduced_motion(true)
  start_sieving(tab)
  tab.click(each("Loupes", "By size", "By roundness", "By ingredient"))

  // A taller phone has wider columns, and 992 is the widest window that has the button.
  for (width, height) in windows.filter(window => window.0 <= 992) + [(412, 915), (992, 641)] {
    tab.resize(width, height)
    tab.scroll_by(css("main"), 0.0, -5000.0)
    for _ in 0..4 {
      expect_score_button_beside_sand(tab, width, height)
      tab.scroll_by("Score ↓", 0.0, tab.bounding_box(css(".samples")).height / 4.0)
    }

    expect not tab.overflows_horizontally(css("html, .samples"))
  }
}
