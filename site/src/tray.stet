// How the tray displays its two samples, whether they're the walk's or practice's.
import ./lures { Suspects }
import ./piles { Weighing }
import ./scene { sift_seconds }
import ./scrolling
import ./sieve { Sieve }
import ./stillness

// Each of these has a tab.
pub table Grouping | label: Str      | sieve: Sieve? {
  loupes           | "Loupes"        | none
  sizes            | "By size"       | some(:width)
  shapes           | "By roundness"  | some(:roundness)
  minerals         | "By ingredient" | some(:mineral)
}

pub data Display {
  grouping: Grouping = :loupes,
  weighing: Weighing = :bulk,
  spotlight: Suspects? = none,
}

pub var display = Display {}

// Both samples are seen together for a moment, and then they're poured through the sieves.
pub action sift() {
  restart if running

  if not stillness.is_preferred() { await sleep(1.4s) }
  @display.grouping = :sizes
  if not stillness.is_preferred() {
    await sleep(Duration.from_ms((1000.0 * sift_seconds).to_int_clamped()))
  }
}

pub fn show(display: Display) {
  sift.stop()
  @display = display
}

pub fn clear() { show(Display {}) }

pub fn group_by(grouping: Grouping) { show(Display { ..@display, grouping }) }

pub fn weigh_by(weighing: Weighing) { @display.weighing = weighing }

pub fn toggle_spotlight(suspects: Suspects) {
  @display.spotlight = if @display.spotlight == suspects { none } else { suspects }
  if @display.spotlight is not none { scrolling.to_beach() }
}

pub fn skip_to_score() {
  group_by(:sizes)
  scrolling.to_score()
}
