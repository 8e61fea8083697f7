// Plays the page. A test opens it in one of two ways, and then takes the steps that it needs.
import test_tabs { BrowserTab, css, open_blank_tab, open_tab }
import ./recipe { Blend, Notch, Recipe }

pub const seed = 7

// That seed starts at Turtle Notch, whose sand is coarse, even and jagged.
pub const turtle_notch = Recipe {
  size: 16,
  variety: 3,
  roundness: 3,
  blend: Blend { coral: 4, shell: 9 },
}

// Opens the page, with few enough frames that waiting is quick. A sharp screen has twice the pixels
// each way, which a test needs if it reads single grains from a canvas.
pub fn open_game(start: Int = seed, is_sharp: Bool = false) -> BrowserTab {
  tab = open_tab("/?seed={start}")
  tab.set_frame_rate(5)
  if is_sharp { tab.resize(1280, 800, pixel_ratio: 2.0) }
  tab
}

// Opens the page on a touch screen. With reduced motion a new pinch is painted at once, and a card
// comes with no sieving to skip.
pub fn open_by_touch(width: Int, height: Int, reduces_motion: Bool = true) -> BrowserTab {
  tab = open_blank_tab()
  tab.add_touch_screen()
  tab.resize(width, height)
  tab.set_reduced_motion(reduces_motion)
  tab.set_frame_rate(5)
  tab.visit("/?seed={seed}")
  tab
}

pub fn glimpse(tab: BrowserTab) {
  tab.click("Let the wave draw back")
  tab.click("Seen enough")
}

pub fn set_dials(tab: BrowserTab, recipe: Recipe) {
  tab.type("Grain size", "{recipe.size}")
  tab.type("Variety", "{recipe.variety}")
  tab.type("Roundness", "{recipe.roundness}")

  // The thumbs can't cross, so the second is moved out of the way first.
  tab.type("Where rock begins", "20")
  tab.type("Where coral ends", "{recipe.blend.coral}")
  tab.type("Where rock begins", "{recipe.blend.coral + recipe.blend.shell}")
}

// This is by key, since after a click the next one would have to wait if it's in the same place.
pub fn skip_to_score(tab: BrowserTab) { tab.press_in("Skip to the score", "enter") }

// Sieves a beach with no dial moved, and leaves the grains falling.
pub fn start_sieving(tab: BrowserTab) {
  glimpse(tab)
  tab.click("Sieve both")
}

// The same, as far as the beach's card.
pub fn sieve_untouched(tab: BrowserTab) {
  start_sieving(tab)
  skip_to_score(tab)
}

// The same, as far as practice at that beach.
pub fn sieve_and_practice(tab: BrowserTab) {
  sieve_untouched(tab)
  tab.click("Practice")
}

// Goes from a card to the next beach, or from the fifth to the logbook.
pub fn leave_card(tab: BrowserTab) {
  tab.click(if tab.count(css(".trail strong")) < 5 { "Next beach" } else { "Open the logbook" })
}

// Sieves this many beaches with no dial moved, and moves on from each.
pub fn pass_beaches(tab: BrowserTab, count: Int) {
  for _ in 0..count {
    sieve_untouched(tab)
    leave_card(tab)
  }
}

pub fn mix_and_sieve(tab: BrowserTab, recipe: Recipe) {
  glimpse(tab)
  set_dials(tab, recipe)
  tab.click("Sieve both")
  skip_to_score(tab)
}

pub fn check_try(tab: BrowserTab) {
  tab.click("Check this try")
  skip_to_score(tab)
}

pub const sliders: List<Text> = [
  "Grain size", "Variety", "Roundness", "Where coral ends", "Where rock begins",
]

pub fn notches(tab: BrowserTab) -> List<Text> { sliders.map(slider => tab.value(slider)) }

pub fn notch_of(tab: BrowserTab, slider: Str) -> Int {
  tab.value(slider).to_int() else panic("{slider} has no notch")
}

pub fn numbers(tab: BrowserTab, selector: Str) -> List<Int> {
  tab.texts(css(selector)).map(text => text.to_int() else panic("{text} isn't a number"))
}

// Reads the beach's gauges, and its bar of ingredients.
pub fn beach_on_card(tab: BrowserTab) -> Recipe {
  gauges = ["size", "variety", "roundness"].map(property => {
    label = tab.name_of(css(".mark-{property} h3 + .reading .gauge"))
    Notch(label.words().list()[1].to_int() else panic("{label} has no notch"))
  })

  shares = ["coral", "shell"].map(mineral => {
    style = tab.attribute(css("h3 + .reading .of-{mineral}"), "style") else panic("no style")
    percent = style.cut('%').0.cut(':').1?.trim().to_int() else panic("{style} has no width")
    Notch(percent / 5)
  })

  blend = Blend { coral: shares[0], shell: shares[1] }
  Recipe { size: gauges[0], variety: gauges[1], roundness: gauges[2], blend }
}
