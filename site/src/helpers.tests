import test_tabs { BrowserTab, TestColor, css, open_blank_tab, open_tab, wait }
import ./recipe { Blend, Recipe }

pub const seed = 7

// That seed starts at Turtle Notch, whose sand is coarse, even and jagged.
pub const turtle_notch = Recipe {
  size: 16,
  variety: 3,
  roundness: 3,
  blend: Blend { coral: 4, shell: 9 },
}

// Opens the page, with few enough frames that waiting is quick.
pub fn open_game(start: Int = seed) -> BrowserTab {
  tab = open_tab("/?seed={start}")
  tab.set_frame_rate(5)
  tab
}

pub fn glimpse(tab: BrowserTab) {
  tab.click("Let the wave draw back")
  tab.click("Seen enough")
}

pub fn set_dials(tab: BrowserTab, recipe: Recipe) {
  tab.type("Grain size", "{recipe.size}")
  tab.type("Variety", "{recipe.variety}")
  tab.type("Roundness", "{recipe.roundness}")

  // The thumbs can't cross, so the second is moved out of the way first.
  tab.type("Where rock begins", "20")
  tab.type("Where coral ends", "{recipe.blend.coral}")
  tab.type("Where rock begins", "{recipe.blend.coral + recipe.blend.shell}")
}

// This is by key, since after a click the next one would have to wait if it's in the same place.
pub fn skip_to_score(tab: BrowserTab) { tab.press_in("Skip to the score", "enter") }

// Sieves a beach with no dial moved.
pub fn sieve_untouched(tab: BrowserTab) {
  glimpse(tab)
  tab.click("Sieve both")
  skip_to_score(tab)
}

pub fn mix_and_sieve(tab: BrowserTab, recipe: Recipe) {
  glimpse(tab)
  set_dials(tab, recipe)
  tab.click("Sieve both")
  skip_to_score(tab)
}

pub fn check_try(tab: BrowserTab) {
  tab.click("Check this try")
  skip_to_score(tab)
}

// Water and the loupe's floor are blue-green, and coral and shell are the only things that aren't.
pub fn is_warm(color: TestColor) -> Bool { color.a == 255 and color.r > color.b + 25 }

// The colors at a grid of points in the lower half of a loupe, below where the fish swims.
pub fn colors_in(tab: BrowserTab, picture: Str) -> List<TestColor> {
  side = tab.bounding_box(picture).width
  List.filled_by(40, i => {
    tab.color_at(picture, side * (0.22 + 0.06 * F64(i % 10)), side * (0.56 + 0.07 * F64(i / 10)))
  })
}

pub fn shows_sand(tab: BrowserTab, picture: Str) -> Bool {
  wait(1s)
  colors_in(tab, picture).any(is_warm)
}

// Opens the page on a touch screen, with reduced motion so that a new pinch is painted at once.
pub fn open_by_touch(width: Int, height: Int) -> BrowserTab {
  tab = open_blank_tab()
  tab.add_touch_screen()
  tab.resize(width, height)
  tab.set_reduced_motion(true)
  tab.set_frame_rate(5)
  tab.visit("/?seed={seed}")
  tab
}

pub const sliders: List<Text> = [
  "Grain size", "Variety", "Roundness", "Where coral ends", "Where rock begins",
]

pub fn notches(tab: BrowserTab) -> List<Text> { sliders.map(slider => tab.value(slider)) }

// How far down the page is scrolled.
pub fn scrolled(tab: BrowserTab) -> F64 { -tab.bounding_box(css("html")).y }

// Puts a finger on a point of the window, slides it by each of these moves, and lifts it.
pub fn stroke(tab: BrowserTab, from: (F64, F64), moves: [(F64, F64)]) {
  var x = from.0, y = from.1
  tab.finger_down(css("html"), x, y + scrolled(tab))
  for (right, down) in moves {
    x += right
    y += down
    tab.finger_move(css("html"), x, y + scrolled(tab))
  }

  tab.finger_up()
}
