// What a sample's picture should show, and how far it has got toward showing it.
import math { pi }
import ./layout { Pose, hopper, loupe, sieve_height }
import ./lures { Suspects }
import ./outline { interpolate }
import ./piles { Piles }
import ./pinch { Pinch }

const wave_seconds = 0.7
const glide_seconds = 0.9

// To be sifted, the loupe shrinks, drains, and fades while the last grains run along the sieve.
const shrink_seconds = 0.7
const drain_seconds = 1.5
pub const sift_seconds = 4.0
const sliding_speed = 480.0
const falling_speed = 900.0

pub data Scene {
  pinch: Pinch,
  is_covered: Bool = false,
  // This is none while the grains are under the loupe.
  piles: Piles? = none,
  // The other sample's levels, to compare with.
  marks: List<F64> = [],
  // All the other grains are dimmed, to pick these out.
  spotlight: Suspects? = none,
}

fn Scene.poses(self) -> List<Pose> {
  if @piles is some(piles) { piles.poses } else { layout.in_field(@pinch, loupe) }
}

// Grains are sifted from the loupe to the tubes, and glide between any other two places.
type Journey = resting | sifting | gliding(from: List<Pose>)

pub type Motion {
  pub readonly scene: Scene,
  tide: F64,
  journey: Journey = :resting,
  elapsed: F64 = 0.0,
}

// A covered sample starts out covered, so a new beach is never seen before its time.
pub fn Motion.new(take scene: Scene) -> Motion {
  Motion { tide: F64(Int(scene.is_covered)), scene }
}

pub fn Motion.show(edit self, scene: Scene) {
  if scene.pinch != @scene.pinch {
    self = Motion(scene)
    return
  }

  if scene.piles != @scene.piles {
    is_in_loupe = @scene.piles is none and @journey is :resting
    @journey = if is_in_loupe { :sifting } else { :gliding(@poses()) }
    @elapsed = 0.0
  }

  @scene = scene
}

pub fn Motion.advance(edit self, seconds: F64) {
  flow = if @scene.is_covered { seconds } else { -seconds }
  @tide = (@tide + flow / wave_seconds).clamp(0.0, 1.0)
  @elapsed += seconds
  duration = if @journey is :sifting { sift_seconds } else { glide_seconds }
  if @elapsed >= duration { @journey = :resting }
}

pub fn Motion.finish(edit self) { @advance(sift_seconds) }

pub fn Motion.is_still(self) -> Bool {
  @journey is :resting and @tide == F64(Int(@scene.is_covered))
}

pub fn Motion.wave(self) -> F64 { eased(@tide) }

// Where the loupe is.
pub fn Motion.field(self) -> Pose {
  if @journey is :sifting { toward(loupe, hopper, eased(@elapsed / shrink_seconds)) } else { loupe }
}

pub fn Motion.loupe_opacity(self) -> F64 {
  if @journey is :sifting {
    return 1.0 - eased((@elapsed - shrink_seconds - drain_seconds) / 0.5)
  }

  if @scene.piles is not none { 0.0 } else { @progress() }
}

pub fn Motion.tubes_opacity(self) -> F64 {
  if @journey is :sifting { eased(@elapsed / shrink_seconds) } else { 1.0 }
}

fn Motion.progress(self) -> F64 {
  if @journey is :resting { 1.0 } else { eased(@elapsed / glide_seconds) }
}

// Where each grain is now.
pub fn Motion.poses(self) -> List<Pose> {
  ends = @scene.poses()
  match @journey {
    :resting => ends
    :gliding(starts) => List.filled_by(ends.size, i => toward(starts[i], ends[i], @progress()))
    :sifting => {
      starts = layout.in_field(@scene.pinch, @field())
      List.filled_by(ends.size, i => sifted(starts[i], ends[i], @elapsed))
    }
  }
}

// A grain waits its turn in the hopper, drops onto the sieve, hops along it and falls through.
fn sifted(start: Pose, end: Pose, elapsed: F64) -> Pose {
  depth = (hopper.y + hopper.width / 2.0 - start.y) / hopper.width
  var seconds = elapsed - shrink_seconds - drain_seconds * depth.clamp(0.0, 1.0)
  if seconds <= 0.0 { return start }

  landing = on_sieve(min(start.x, end.x), end.width)
  if seconds < 0.2 { return toward(start, landing, (seconds / 0.2).powi(2)) }
  seconds -= 0.2

  x = landing.x + sliding_speed * seconds
  if x < end.x {
    hop = (3.0 + (start.x * 7.3).floor_mod(9.0)) * (pi * (end.x - x) / 45.0).sin().abs()
    return Pose { ..on_sieve(x, end.width), y: on_sieve(x, end.width).y - hop }
  }

  seconds -= (end.x - landing.x) / sliding_speed
  Pose { ..end, y: min(end.y, on_sieve(end.x, end.width).y + falling_speed * seconds) }
}

fn on_sieve(x: F64, width: F64) -> Pose { Pose { x, y: sieve_height(x) - width / 2.0, width } }

fn toward(from: Pose, to: Pose, share: F64) -> Pose {
  Pose {
    x: interpolate(from.x, to.x, share),
    y: interpolate(from.y, to.y, share),
    width: interpolate(from.width, to.width, share),
  }
}

fn eased(share: F64) -> F64 {
  within = share.clamp(0.0, 1.0)
  within * within * (3.0 - 2.0 * within)
}
