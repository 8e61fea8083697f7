// Piles each column's grains up in its tube.
import ./grain { field_radius }
import ./layout { Pose, Tube, loupe, tube_floor, tube_top }
import ./pinch { Pinch }
import ./sieve { Sieve, sort_into_columns }

// By bulk, grains keep their sizes, and fill the tubes as they filled the eye. By count, each has
// the same room, as it has the same say in the score.
pub type Weighing = bulk | count

pub data Piles {
  sieve: Sieve,
  // Where each of the pinch's grains comes to rest.
  poses: List<Pose>,
  // How high each column reaches.
  levels: List<F64>,
}

const tallest = tube_floor - tube_top - 14.0

// Both samples are piled at one scale, which is the largest at which they both fit.
pub fn pile_both(beach: Pinch, mix: Pinch, sieve: Sieve, weighing: Weighing) -> (Piles, Piles) {
  var scale = match weighing {
    :bulk => min(first_scale(beach, sieve), first_scale(mix, sieve))
    :count => tallest / max(largest_share(beach, sieve), largest_share(mix, sieve))
  }

  loop {
    (left, right) = match weighing {
      :bulk => (heaped(beach, sieve, scale), heaped(mix, sieve, scale))
      :count => (in_rows(beach, sieve, scale), in_rows(mix, sieve, scale))
    }

    if left.fits() and right.fits() { return (left, right) }
    scale *= 0.96
  }
}

fn Piles.fits(self) -> Bool { @poses.all(pose => pose.y - pose.width / 2.0 >= tube_top) }

// The grains at the bottom of the loupe run out first, so they're at the bottom of their piles.
fn in_order_of_arrival(pinch: Pinch, sieve: Sieve) -> List<List<Int>> {
  sort_into_columns(pinch.grains, sieve)
    .map(column => column.members.sorted_by(i => -pinch.spots[i].y))
}

fn largest_share(pinch: Pinch, sieve: Sieve) -> F64 {
  most = sort_into_columns(pinch.grains, sieve).map(column => column.members.size).max()
    else panic("a sieve has columns")
  F64(most) / F64(pinch.grains.size)
}

// `whole` is how high a column would be if it held every grain.
fn in_rows(pinch: Pinch, sieve: Sieve, whole: F64) -> Piles {
  height_each = whole / F64(pinch.grains.size)
  var poses = layout.in_field(pinch, loupe), levels = List<F64>()
  for place, members in in_order_of_arrival(pinch, sieve) {
    tube = layout.tube(place, sieve.column_count())
    per_row = (tube.width / height_each).sqrt().round().to_int_clamped(1, 100)
    (across, up) = (tube.width / F64(per_row), height_each * F64(per_row))
    for i, index in members {
      poses[index] = Pose {
        x: tube.left + across * (F64(i % per_row) + 0.5),
        y: tube_floor - up * (F64(i / per_row) + 0.5),
        width: min(across, up),
      }
    }

    levels.push(height_each * F64(members.size))
  }

  Piles { sieve, poses, levels }
}

// At this scale the widest grain fits a tube, and the fullest tube would if its grains packed well.
fn first_scale(pinch: Pinch, sieve: Sieve) -> F64 {
  room = layout.tube(0, sieve.column_count()).width
  var scale = loupe.width / F64(2 * field_radius)
  for grain in pinch.grains { scale = min(scale, room / F64(grain.width)) }
  for column in sort_into_columns(pinch.grains, sieve) {
    bulk = column.members.sum(i => pinch.grains[i].width * pinch.grains[i].width)
    if bulk > 0 { scale = min(scale, (room * tallest / F64(bulk)).sqrt()) }
  }

  scale
}

fn heaped(pinch: Pinch, sieve: Sieve, scale: F64) -> Piles {
  var poses = layout.in_field(pinch, loupe), levels = List<F64>()
  for place, members in in_order_of_arrival(pinch, sieve) {
    tube = layout.tube(place, sieve.column_count())
    var heap = List<Pose>(), level = 0.0
    for index in members {
      pose = settled(F64(pinch.grains[index].width) * scale, tube, heap)
      heap.push(pose)
      poses[index] = pose
      level = max(level, tube_floor - pose.y + pose.width / 2.0)
    }

    levels.push(level)
  }

  Piles { sieve, poses, levels }
}

// Drops a grain at many places across the tube, and keeps the one where it falls furthest.
fn settled(width: F64, tube: Tube, heap: [Pose]) -> Pose {
  var best = Pose { x: 0.0, y: -F64.infinity(), width }
  for step in 0..=40 {
    x = tube.left + width / 2.0 + (tube.width - width) * F64(step) / 40.0
    var y = tube_floor - width / 2.0
    for other in reverse heap {
      reach = (width + other.width) / 2.0
      if (x - other.x).abs() >= reach { continue }
      y = min(y, other.y - (reach * reach - (x - other.x) * (x - other.x)).sqrt())
      if y <= best.y { break }
    }

    if y > best.y { best = Pose { x, y, width } }
  }

  best
}
