import ./grain { Roundness }
import ./pinch { pour }
import ./recipe { middling }

// This is 1 for a circle, and less for any other shape.
fn circularity(edge: [Point]) -> F64 {
  var area = 0.0, perimeter = 0.0
  for i, point in edge {
    next = edge[(i + 1) % edge.size]
    area += (point.x * next.y - next.x * point.y) / 2.0
    perimeter += (next.x - point.x).hypot(next.y - point.y)
  }

  4.0 * pi * area / (perimeter * perimeter)
}

test "a grain stays inside its circle, and reaches nearly across it" (grain: Grain) {
  edge = outline_of(grain).edge
  expect edge.all(point => point.x.hypot(point.y) < 1.000001)
  expect edge.any(a => edge.any(b => (a.x - b.x).hypot(a.y - b.y) > 1.85))
}

test "each notch of roundness draws rounder grains" {
  var last = 0.0
  for notch in 0..=20 {
    grain = Grain { width: 500, roundness: 10 + 4 * notch, mineral: :coral }
    shapes = List.filled_by(50, look => outline_of(Grain { ..grain, look: u32(look) }))
    average = math.sum_of(shapes, shape => circularity(shape.edge)) / 50.0
    expect average > last + 0.002
    last = average
  }

  expect last > 0.93
}

test "no two grains are alike, within a pinch or between two of one recipe" {
  var rng = random.new(5)
  grains = pour(middling, edit rng).grains + pour(middling, edit rng).grains
  shapes = Set.of(grains.map(grain => circularity(outline_of(grain).edge).bits()))
  expect shapes.size == grains.size
}
