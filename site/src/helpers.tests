import test_tabs { BrowserTab, TestColor, open_tab, wait }

// Opens the page, with few enough frames that waiting is quick.
pub fn open_game() -> BrowserTab {
  tab = open_tab("/")
  tab.set_frame_rate(5)
  tab
}

pub fn glimpse(tab: BrowserTab) {
  tab.click("Let the wave draw back")
  tab.click("Seen enough")
}

// Water and the loupe's floor are blue-green, and coral and shell are the only things that aren't.
pub fn is_warm(color: TestColor) -> Bool { color.a == 255 and color.r > color.b + 25 }

// The colors at a grid of points in the lower half of a loupe, below where the fish swims.
pub fn colors_in(tab: BrowserTab, picture: Str) -> List<TestColor> {
  side = tab.bounding_box(picture).width
  List.filled_by(40, i => {
    tab.color_at(picture, side * (0.22 + 0.06 * F64(i % 10)), side * (0.56 + 0.07 * F64(i / 10)))
  })
}

pub fn shows_sand(tab: BrowserTab, picture: Str) -> Bool {
  wait(1s)
  colors_in(tab, picture).any(is_warm)
}
