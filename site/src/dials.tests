// The dials by mouse and keys. fingers.tests has them by touch.
import test_tabs { css, wait }
import ./canvas_helpers { colors_in }
import ./helpers { glimpse, open_game }

with test_tabs

test "turning a dial away and back pours different grains" {
  tab = open_game()
  glimpse(tab)
  wait(1s)
  before = colors_in(tab, css("#picture-mix"))
  tab.press("right")
  tab.press("left")
  wait(1s)
  expect tab.value("Grain size") == "10" and colors_in(tab, css("#picture-mix")) != before
}

test "the ingredients' two thumbs share out the whole blend" {
  tab = open_game()
  expect tab.texts(css(".swatch")) == ["Coral 35%", "Shell 30%", "Rock 35%"]
  tab.type("Where coral ends", "2")
  tab.type("Where rock begins", "17")
  expect tab.texts(css(".swatch")) == ["Coral 10%", "Shell 75%", "Rock 15%"]
}

test "the ingredients' thumbs can be dragged apart when they've met at either end" {
  tab = open_game()
  bar = css(".blend")
  width = tab.bounding_box(bar).width

  // A thumb is 20 pixels wide, so the one that's free to move is from 20 to 40 from the end.
  for (notch, from, to) in [("20", width - 30.0, 1.0), ("0", 30.0, width - 1.0)] {
    tab.type("Where rock begins", notch)
    tab.type("Where coral ends", notch)
    expect tab.texts(css(".swatch"))[1] == "Shell 0%"
    tab.point_at(bar, from, 14.0)
    tab.pointer_down()
    tab.point_at(bar, to, 14.0)
    tab.pointer_up()
    expect tab.texts(css(".swatch")) == ["Coral 0%", "Shell 100%", "Rock 0%"]
  }
}
