// Where things are in a sample's picture, which is 600 units square however large it's shown.
import ./grain { field_radius }
import ./pinch { Pinch }

pub const side = 600.0

// The center and width of a grain, or of the loupe's field.
pub data Pose { x: F64, y: F64, width: F64 }

pub const loupe = Pose { x: 300.0, y: 300.0, width: 552.0 }

pub fn in_field(pinch: Pinch, field: Pose) -> List<Pose> {
  scale = field.width / F64(2 * field_radius)
  List.filled_by(pinch.grains.size, i => Pose {
    x: field.x + F64(pinch.spots[i].x) * scale,
    y: field.y + F64(pinch.spots[i].y) * scale,
    width: F64(pinch.grains[i].width) * scale,
  })
}
