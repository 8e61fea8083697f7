// The state of practice, and what its controls do. A var can only be changed by its own file, and
// this one doesn't import game.stet, so nothing here can change the walk.
import browser
import ./practice { Bests, Practice }
import ./recipe { Recipe }
import ./tray { Display }
import ./walk { Visit }

// This is none while the walk is on show.
pub var current: Practice? = none
pub var bests = Bests()
var openings = 0

// How the walk had its samples displayed when practice was opened.
var walks_display = Display {}

// The beach whose Practice button is about to be given back the focus.
var just_left: Text? = none

pub fn open(visit: Visit) {
  @walks_display = tray.display
  tray.clear()
  @current = Practice(visit, @openings)
  @openings += 1
}

pub fn set_dials(dials: Recipe) {
  if edit @current is some(practice) { practice.set_dials(dials) }
}

pub fn check() {
  if edit @current is some(practice) {
    practice.check()
    @bests.record(practice)
    tray.sift()
  }
}

pub fn adjust() {
  if edit @current is some(practice) { practice.adjust() }
  tray.clear()
}

pub fn go_back() {
  practice = @current.take() else return
  @just_left = practice.visit.name
  tray.show(@walks_display)
}

pub fn forget_bests() { @bests = Bests() }

// A card and the logbook each scroll as they appear, and fade parts in. That's for a first sight.
pub fn resume_if_left(beach: Str, button: HTMLElement) {
  if @just_left != beach { return }
  @just_left = none
  await next_draw()
  button.focus()
  for animation in document.get_animations() { animation.finish() }
}
