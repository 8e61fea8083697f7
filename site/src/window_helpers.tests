// Finds places in the window, and touches them.
import test_tabs { BoundingBox, BrowserTab, css }

// Phones either way up, parts of a laptop's screen, a tablet and a short desktop window.
pub const windows: List<(Int, Int)> = [
  (320, 568), (375, 667), (568, 320), (844, 390), (500, 400), (641, 641), (960, 700), (768, 950),
  (1024, 400),
]

pub fn is_on_screen(box: BoundingBox, width: Int, height: Int) -> Bool {
  0.0 <= box.x <= F64(width) - box.width and 0.0 <= box.y <= F64(height) - box.height
}

// How far down the page is scrolled.
pub fn scrolled(tab: BrowserTab) -> F64 { -tab.bounding_box(css("html")).y }

// Where the middle of a slider's thumb is at this notch. A thumb is 20 pixels wide, and the blend's
// two lie side by side on one bar.
pub fn place_of(tab: BrowserTab, slider: Str, notch: Int) -> (F64, F64) {
  is_blend = slider.starts_with("Where")
  bar = tab.bounding_box(if is_blend { css(".blend") } else { slider })
  start = bar.x + (if slider == "Where rock begins" { 30.0 } else { 10.0 })
  travel = bar.width - (if is_blend { 40.0 } else { 20.0 })
  (start + travel * F64(notch) / 20.0, bar.y + bar.height / 2.0)
}

// Puts a finger on a point of the window, slides it by each of these moves, and lifts it.
pub fn stroke(tab: BrowserTab, from: (F64, F64), moves: [(F64, F64)]) {
  var x = from.0, y = from.1
  tab.finger_down(css("html"), x, y + scrolled(tab))
  for (right, down) in moves {
    x += right
    y += down
    tab.finger_move(css("html"), x, y + scrolled(tab))
  }

  tab.finger_up()
}
