// Where things are in a sample's picture, which is 600 units square however large it's shown.
import ./grain { field_radius }
import ./pinch { Pinch }

pub const side = 600.0

// The center and width of a grain, or of the loupe's field.
pub data Pose { x: F64, y: F64, width: F64 }

pub const loupe = Pose { x: 300.0, y: 300.0, width: 552.0 }

pub fn in_field(pinch: Pinch, field: Pose) -> List<Pose> {
  scale = field.width / F64(2 * field_radius)
  List.filled_by(pinch.grains.size, i => Pose {
    x: field.x + F64(pinch.spots[i].x) * scale,
    y: field.y + F64(pinch.spots[i].y) * scale,
    width: F64(pinch.grains[i].width) * scale,
  })
}

// The loupe shrinks to this, and empties onto a sieve that slopes down over a row of tubes.
pub const hopper = Pose { x: 56.0, y: 54.0, width: 96.0 }
pub const tube_top = 160.0
pub const tube_floor = 594.0

pub fn sieve_height(x: F64) -> F64 { 126.0 + 24.0 * x / side }

// The inside of a tube.
pub data Tube { left: F64, width: F64 }

pub fn tube(place: Int, count: Int) -> Tube {
  slot = side / F64(count)
  wall = slot * 0.085
  Tube { left: slot * F64(place) + wall, width: slot - 2.0 * wall }
}
