// The page's state, and what the controls do to it.
import router
import ./recipe { Recipe }
import ./scene { Scene }
import ./walk { Walk }

pub type Side = beach | mix

pub const first_look_seconds = 8
pub const second_look_seconds = 4

// An address such as /?seed=7 starts at the same beach for everyone.
pub var walk = Walk(router.query("seed")?.to_int() else Random.below(1_000_000_000))
pub var is_unhurried = false
pub var seconds_looked = 0.0

pub live look_seconds = if @walk.looks_left > 0 { first_look_seconds } else { second_look_seconds }

pub fn set_dials(dials: Recipe) { @walk.set_dials(dials) }

pub fn set_unhurried(is_on: Bool) { @is_unhurried = is_on }

pub fn look() {
  @seconds_looked = 0.0
  @walk.look()
}

pub fn look_away() { @walk.look_away() }

pub fn sieve() { @walk.sieve() }

pub fn move_on() { @walk.move_on() }

// A hidden tab gets no frames, so a look isn't used up while nobody can see it.
task time_look {
  run while @walk.stage == :looking and not @is_unhurried

  var last_frame = await Window.next_frame()
  while @seconds_looked < F64(@look_seconds) {
    now = await Window.next_frame()
    @seconds_looked += min(now - last_frame, 250.0) / 1000.0
    last_frame = now
  }

  @walk.look_away()
}

pub fn prefers_stillness() -> Bool { Window.matches_media("(prefers-reduced-motion: reduce)") }

// Until they're sieved, the wave is always over one sample or the other.
pub fn scene_of(side: Side) -> Scene {
  match side {
    :beach => Scene { pinch: @walk.sample, is_covered: @walk.can_mix() }
    :mix => Scene { pinch: @walk.mix, is_covered: @walk.stage == :looking }
  }
}
