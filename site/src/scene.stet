// What a sample's picture should show, and how far it has got toward showing it.
import ./layout { Pose, loupe }
import ./pinch { Pinch }

const wave_seconds = 0.7

pub data Scene { pinch: Pinch, is_covered: Bool }

pub type Motion { pub readonly scene: Scene, tide: F64 }

// A covered sample starts out covered, so a new beach is never seen before its time.
pub fn Motion.new(take scene: Scene) -> Motion {
  Motion { tide: F64(Int(scene.is_covered)), scene }
}

pub fn Motion.show(edit self, scene: Scene) {
  if scene.pinch != @scene.pinch { self = Motion(scene) } else { @scene = scene }
}

pub fn Motion.advance(edit self, seconds: F64) {
  flow = if @scene.is_covered { seconds } else { -seconds }
  @tide = (@tide + flow / wave_seconds).clamp(0.0, 1.0)
}

pub fn Motion.is_still(self) -> Bool { @tide == F64(Int(@scene.is_covered)) }

pub fn Motion.wave(self) -> F64 { eased(@tide) }

pub fn Motion.poses(self) -> List<Pose> { layout.in_field(@scene.pinch, loupe) }

fn eased(share: F64) -> F64 { share * share * (3.0 - 2.0 * share) }
