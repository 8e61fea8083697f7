// The walk that's being played, and the moves that change it.
import router
import ./best_walk
import ./practicing
import ./recipe { Recipe }
import ./tray
import ./walk { Walk, beach_count }

// An address such as /?seed=7 starts at the same beach for everyone.
pub var walk = Walk(router.query("seed")?.to_int() else Random.below(1_000_000_000))
pub var keeps_coarse = false

pub fn set_keeps_coarse(is_on: Bool) { @keeps_coarse = is_on }

pub fn set_dials(dials: Recipe) { @walk.set_dials(dials) }

// A button calls `looks.start`, which sets the timer first.
pub fn look() { @walk.look() }

pub fn look_away() { @walk.look_away() }

pub fn sieve() {
  if @walk.stage != :mixing { return }
  @walk.sieve()
  if @walk.visits.size == beach_count { best_walk.record(@walk.total()) }
  tray.sift()
}

pub fn move_on() {
  tray.clear()
  @walk.move_on(keeps_coarse: @keeps_coarse)
  if @walk.visits.is_empty() { practicing.forget_bests() }
}
