// The page's state, and what the controls do to it.
import router
import storage
import ./lures { Suspects }
import ./piles { Weighing, pile_both }
import ./practicing
import ./recipe { Recipe }
import ./scene { Scene, sift_seconds }
import ./sieve { Sieve }
import ./walk { Stage, Walk, beach_count }

pub type Side = beach | mix

// The ways to show a pair of samples.
pub table Tray | label: Str      | sieve: Sieve? {
  loupes       | "Loupes"        | none
  sizes        | "By size"       | some(:width)
  shapes       | "By roundness"  | some(:roundness)
  minerals     | "By ingredient" | some(:mineral)
}

const first_look_seconds = 8
const second_look_seconds = 4

// An address such as /?seed=7 starts at the same beach for everyone.
pub var walk = Walk(router.query("seed")?.to_int() else Random.below(1_000_000_000))
pub var is_unhurried = false
pub var keeps_coarse = false
pub var seconds_looked = 0.0

pub var tray = Tray.loupes
pub var weighing = Weighing.bulk
pub var spotlight: Suspects? = none

// Those three as the walk had them, while practice has the tray.
var put_aside = (@tray, @weighing, @spotlight)

// What's on show, which is practice if that's open, and otherwise the walk.
pub live beach_name = practicing.current?.visit.name else @walk.beach_name()
pub live sample = practicing.current?.visit.sample else @walk.sample
pub live dials = practicing.current?.dials else @walk.dials
pub live mix = practicing.current?.mix else @walk.mix

pub live stage: Stage = match practicing.current {
  some(practice) => if practice.is_checked { :sieved } else { :mixing }
  none => @walk.stage
}

live best = storage.slot("best-walk", 0)
pub live best_total = max(@best.value, @walk.total())

live piled = @tray.sieve.map(sieve => pile_both(@sample, @mix, sieve, @weighing))

pub live look_seconds = if @walk.looks_left > 0 { first_look_seconds } else { second_look_seconds }

pub fn set_dials(dials: Recipe) { @walk.set_dials(dials) }

pub fn set_unhurried(is_on: Bool) { @is_unhurried = is_on }

pub fn set_keeps_coarse(is_on: Bool) { @keeps_coarse = is_on }

pub fn look() {
  @seconds_looked = 0.0
  @walk.look()
}

pub fn look_away() { @walk.look_away() }

pub fn sieve() {
  if @walk.stage != :mixing { return }
  @walk.sieve()
  if @walk.visits.size == beach_count {
    total = @walk.total()
    @best.change(best => best = max(best, total))
  }

  sift()
}

// Both samples are seen together for a moment, and then they're poured through the sieves.
pub action sift() {
  restart if running

  if not prefers_stillness() { await sleep(1.4s) }
  @tray = :sizes
  if not prefers_stillness() {
    await sleep(Duration.from_ms((1000.0 * sift_seconds).to_int_clamped()))
  }
}

pub fn show(tray: Tray) {
  sift.stop()
  @tray = tray
}

pub fn skip_to_score() {
  show(:sizes)
  scroll_to_score()
}

pub fn weigh_by(weighing: Weighing) { @weighing = weighing }

pub fn toggle_spotlight(suspects: Suspects) {
  @spotlight = if @spotlight == suspects { none } else { suspects }
  if @spotlight is not none { scroll_to_beach() }
}

pub fn scroll_to_beach() { Window.scroll_into_view("frame-beach") }

// If the card is taller than the window, it's the top that's shown.
pub fn scroll_to_score() {
  Window.scroll_into_view("score")
  Window.scroll_into_view("verdict")
}

pub fn clear_tray() {
  show(:loupes)
  @weighing = :bulk
  @spotlight = none
}

pub fn put_tray_aside() {
  @put_aside = (@tray, @weighing, @spotlight)
  clear_tray()
}

pub fn bring_tray_back() {
  show(@put_aside.0)
  @weighing = @put_aside.1
  @spotlight = @put_aside.2
}

pub fn move_on() {
  clear_tray()
  @walk.move_on(keeps_coarse: @keeps_coarse)
  if @walk.visits.is_empty() { practicing.forget_bests() }
}

// A hidden tab gets no frames, so a look isn't used up while nobody can see it.
task time_look {
  run while @walk.stage == :looking and not @is_unhurried

  var last_frame = await Window.next_frame()
  while @seconds_looked < F64(@look_seconds) {
    now = await Window.next_frame()
    @seconds_looked += min(now - last_frame, 250.0) / 1000.0
    last_frame = now
  }

  @walk.look_away()
}

pub fn prefers_stillness() -> Bool { Window.matches_media("(prefers-reduced-motion: reduce)") }

// Until they're sieved, the wave is always over one sample or the other. Practice comes after that.
live beach_scene = Scene {
  pinch: @sample,
  is_covered: @walk.can_mix(),
  piles: @piled.map(both => both.0),
  spotlight: @spotlight,
}

live mix_scene = Scene {
  pinch: @mix,
  is_covered: @walk.stage == :looking,
  piles: @piled.map(both => both.1),
  marks: @piled.map(both => both.0.levels) else [],
  spotlight: @spotlight,
}

pub fn scene_of(side: Side) -> Scene {
  if side == :beach { @beach_scene } else { @mix_scene }
}
