// The page's state, and what the controls do to it.
import router
import storage
import ./piles { pile_both }
import ./practicing
import ./recipe { Recipe }
import ./scene { Scene }
import ./tray
import ./walk { Stage, Walk, beach_count }

pub type Side = beach | mix

const first_look_seconds = 8
const second_look_seconds = 4

// An address such as /?seed=7 starts at the same beach for everyone.
pub var walk = Walk(router.query("seed")?.to_int() else Random.below(1_000_000_000))
pub var is_unhurried = false
pub var keeps_coarse = false
pub var seconds_looked = 0.0

// What's on show, which is practice if that's open, and otherwise the walk.
pub live beach_name = practicing.current?.visit.name else @walk.beach_name()
pub live sample = practicing.current?.visit.sample else @walk.sample
pub live dials = practicing.current?.dials else @walk.dials
pub live mix = practicing.current?.mix else @walk.mix

pub live stage: Stage = match practicing.current {
  some(practice) => if practice.is_checked { :sieved } else { :mixing }
  none => @walk.stage
}

live best = storage.slot("best-walk", 0)
pub live best_total = max(@best.value, @walk.total())

// Piling is slow, so it follows just these two parts of the display, and not the spotlight.
live piled_by = (tray.display.grouping.sieve, tray.display.weighing)
live piled = @piled_by.0.map(sieve => pile_both(@sample, @mix, sieve, @piled_by.1))

pub live look_seconds = if @walk.looks_left > 0 { first_look_seconds } else { second_look_seconds }

pub fn set_dials(dials: Recipe) { @walk.set_dials(dials) }

pub fn set_unhurried(is_on: Bool) { @is_unhurried = is_on }

pub fn set_keeps_coarse(is_on: Bool) { @keeps_coarse = is_on }

pub fn look() {
  @seconds_looked = 0.0
  @walk.look()
}

pub fn look_away() { @walk.look_away() }

pub fn sieve() {
  if @walk.stage != :mixing { return }
  @walk.sieve()
  if @walk.visits.size == beach_count {
    total = @walk.total()
    @best.change(best => best = max(best, total))
  }

  tray.sift()
}

pub fn move_on() {
  tray.clear()
  @walk.move_on(keeps_coarse: @keeps_coarse)
  if @walk.visits.is_empty() { practicing.forget_bests() }
}

// A hidden tab gets no frames, so a look isn't used up while nobody can see it.
task time_look {
  run while @walk.stage == :looking and not @is_unhurried

  var last_frame = await Window.next_frame()
  while @seconds_looked < F64(@look_seconds) {
    now = await Window.next_frame()
    @seconds_looked += min(now - last_frame, 250.0) / 1000.0
    last_frame = now
  }

  @walk.look_away()
}

// Until they're sieved, the wave is always over one sample or the other. Practice comes after that.
live beach_scene = Scene {
  pinch: @sample,
  is_covered: @walk.can_mix(),
  piles: @piled.map(both => both.0),
  spotlight: tray.display.spotlight,
}

live mix_scene = Scene {
  pinch: @mix,
  is_covered: @walk.stage == :looking,
  piles: @piled.map(both => both.1),
  marks: @piled.map(both => both.0.levels) else [],
  spotlight: tray.display.spotlight,
}

pub fn scene_of(side: Side) -> Scene {
  if side == :beach { @beach_scene } else { @mix_scene }
}
