// Starts each look at a beach, and ends it when its time is up.
import ./game

const first_look_seconds = 8.0
const second_look_seconds = 4.0

pub var is_unhurried = false
var seconds_looked = 0.0

pub live seconds_allowed = if game.walk.looks_left > 0 {
  first_look_seconds
} else {
  second_look_seconds
}

pub live seconds_left = max(@seconds_allowed - @seconds_looked, 0.0)

pub fn set_unhurried(is_on: Bool) { @is_unhurried = is_on }

pub fn start() {
  @seconds_looked = 0.0
  game.look()
}

// A hidden tab gets no frames, so a look isn't used up while nobody can see it.
task time_look {
  run while game.walk.stage == :looking and not @is_unhurried

  var last_frame = await Window.next_frame()
  while @seconds_looked < @seconds_allowed {
    now = await Window.next_frame()
    @seconds_looked += min(now - last_frame, 250.0) / 1000.0
    last_frame = now
  }

  game.look_away()
}
