// What's on show, which is practice if that's open, and otherwise the walk. A view takes the stage
// from here and never from the walk, so it's right on either screen.
import ./game
import ./piles { pile_both }
import ./practicing
import ./scene { Scene }
import ./tray
import ./walk { Stage }

pub type Side = beach | mix

pub live beach_name = practicing.current?.visit.name else game.walk.beach_name()
pub live sample = practicing.current?.visit.sample else game.walk.sample
pub live dials = practicing.current?.dials else game.walk.dials
pub live mix = practicing.current?.mix else game.walk.mix

pub live stage: Stage = match practicing.current {
  some(practice) => if practice.is_checked { :sieved } else { :mixing }
  none => game.walk.stage
}

// Until the walk's samples are sieved, the wave is over one or the other. Practice has no wave.
live under_wave: Side? = match @stage {
  _ if practicing.current is not none => none
  :arriving | :mixing => some(:beach)
  :looking => some(:mix)
  :sieved | :home => none
}

// Piling is slow, so it follows just these two parts of the display, and not the spotlight.
live sieve = tray.display.grouping.sieve
live weighing = tray.display.weighing
live piled = @sieve.map(sieve => pile_both(@sample, @mix, sieve, @weighing))

live beach_scene = Scene {
  pinch: @sample,
  is_covered: @under_wave == :beach,
  piles: @piled.map(both => both.0),
  spotlight: tray.display.spotlight,
}

live mix_scene = Scene {
  pinch: @mix,
  is_covered: @under_wave == :mix,
  piles: @piled.map(both => both.1),
  marks: @piled.map(both => both.0.levels) else [],
  spotlight: tray.display.spotlight,
}

pub fn scene_of(side: Side) -> Scene {
  if side == :beach { @beach_scene } else { @mix_scene }
}
