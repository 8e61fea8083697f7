// Shakes grains about on the field until none lies on another. This only proposes where they go.
// It's pinch.stet that checks them.
import math { tau }
import random { Rng }
import ./grain { Grain, field_radius }

// A grain's center, in micrometers from the middle of the field.
pub data Spot { x: Int, y: Int }

type Disc { index: Int, x: F64, y: F64, radius: F64 }

// Grains are pushed this much further apart than they need be, so the shaking can stop before
// they're at rest, and rounding their centers can't make two touch.
const elbow_room = 8.0
const most_shakes = 600

pub fn arrange(grains: [Grain], edit rng: Rng) -> List<Spot> {
  var discs = List<Disc>()
  for index, grain in grains { discs.push(dropped(index, F64(grain.width) / 2.0, edit rng)) }

  for done in 0..most_shakes {
    // Pushing too far settles most fields sooner. It keeps a few rattling, so it's eased off.
    overshoot = max(1.85 - 0.002 * F64(done), 1.5)
    if shake(edit discs, overshoot) < elbow_room / 2.0 { break }
  }

  discs.sort_by(disc => disc.index)
  discs.map(disc => Spot { x: disc.x.round().to_int_clamped(), y: disc.y.round().to_int_clamped() })
}

fn dropped(index: Int, radius: F64, edit rng: Rng) -> Disc {
  angle = tau * rng.float()
  reach = (F64(field_radius) - radius) * rng.float().sqrt()
  Disc { index, x: reach * angle.cos(), y: reach * angle.sin(), radius: radius + elbow_room }
}

// Parts each pair that overlaps, and returns the longest push that it gave.
fn shake(edit discs: List<Disc>, overshoot: F64) -> F64 {
  // In this order, a disc can only touch the few that come just after it.
  discs.sort_by(disc => (disc.x - disc.radius).to_int_clamped())

  var longest = 0.0
  for i in 0..discs.size {
    for j in i + 1..discs.size {
      if discs[j].x - discs[j].radius > discs[i].x + discs[i].radius { break }
      longest = max(longest, part(edit discs, i, j, overshoot))
    }

    longest = max(longest, keep_in_field(edit discs[i]))
  }

  longest
}

fn part(edit discs: List<Disc>, i: Int, j: Int, overshoot: F64) -> F64 {
  dx = discs[j].x - discs[i].x
  dy = discs[j].y - discs[i].y
  reach = discs[i].radius + discs[j].radius
  if dx * dx + dy * dy >= reach * reach { return 0.0 }

  distance = max((dx * dx + dy * dy).sqrt(), 0.001)

  // The smaller grain gives more of the way.
  push = overshoot * (reach - distance) / distance / reach
  discs[i].x -= dx * push * discs[j].radius
  discs[i].y -= dy * push * discs[j].radius
  discs[j].x += dx * push * discs[i].radius
  discs[j].y += dy * push * discs[i].radius
  reach - distance
}

fn keep_in_field(edit disc: Disc) -> F64 {
  distance = (disc.x * disc.x + disc.y * disc.y).sqrt()
  limit = F64(field_radius) - disc.radius
  if distance <= limit { return 0.0 }

  disc.x *= limit / distance
  disc.y *= limit / distance
  distance - limit
}
