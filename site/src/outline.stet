// The shape of a grain. It just fits a circle of radius 1, so that it's drawn at the width that's
// scored, and stays inside the circle that the pinch keeps clear for it.
import math { pi }
import random { Rng }
import ./grain { Grain }

pub data Point { x: F64, y: F64 }

pub fn Point.toward(self, other: Point, share: F64) -> Point {
  Point { x: interpolate(@x, other.x, share), y: interpolate(@y, other.y, share) }
}

pub fn interpolate(from: F64, to: F64, share: F64) -> F64 { from + (to - from) * share }

pub fn between(edit rng: Rng, low: F64, high: F64) -> F64 { interpolate(low, high, rng.float()) }

// `corners` are where the grain broke, and `edge` is what the surf has left of it.
pub data Outline { corners: List<Point>, edge: List<Point> }

pub fn outline_of(grain: Grain) -> Outline {
  var rng = random.new(grain.look)

  // The first wear shows most, so it's held back to make the dial's steps look even.
  wear = (F64(grain.roundness) / 100.0).pow(1.35)
  corners = broken(wear, edit rng)
  edge = worn(chipped(corners, wear, edit rng), wear)

  slimness = between(edit rng, if grain.mineral == :shell { 0.7 } else { 0.78 }, 0.96)
  turn = between(edit rng, 0.0, 2.0 * pi)
  reach =
    edge.map(point => point.x.hypot(point.y * slimness)).max() else panic("an edge has points")
  axis = Point { x: turn.cos() / reach, y: turn.sin() / reach }
  Outline {
    corners: corners.map(point => posed(point, slimness, axis)),
    edge: edge.map(point => posed(point, slimness, axis)),
  }
}

// Two of the corners are opposite each other on the circle, and give the grain its length.
fn broken(wear: F64, edit rng: Rng) -> List<Point> {
  var corners = List<Point>()
  for half in [0.0, pi] {
    corners.push(Point { x: half.cos(), y: 0.0 })
    count = 2 + rng.below(2)
    for i in 1..=count {
      angle = half + pi * (F64(i) + between(edit rng, -0.32, 0.32)) / F64(count + 1)
      reach = between(edit rng, interpolate(0.72, 0.9, wear), 1.0)
      corners.push(Point { x: reach * angle.cos(), y: reach * angle.sin() })
    }
  }

  corners
}

// A fresh grain's sides are hollow where flakes came off, and a worn grain's bulge.
fn chipped(corners: [Point], wear: F64, edit rng: Rng) -> List<Point> {
  var points = List<Point>()
  for i, corner in corners {
    next = corners[(i + 1) % corners.size]
    middle = corner.toward(next, between(edit rng, 0.3, 0.7))
    bulge = interpolate(between(edit rng, -0.24, 0.03), 0.13, wear)
    points.push(corner)
    points.push(Point {
      x: middle.x + bulge * (next.y - corner.y),
      y: middle.y - bulge * (next.x - corner.x),
    })
  }

  points
}

// Each corner becomes a curve, which takes up more of its two sides as the grain wears.
fn worn(points: [Point], wear: F64) -> List<Point> {
  var edge = List<Point>()
  for i, point in points {
    start = point.toward(points[(i + points.size - 1) % points.size], wear / 2.0)
    end = point.toward(points[(i + 1) % points.size], wear / 2.0)
    for along in [0.0, 0.33, 0.67, 1.0] {
      edge.push(start.toward(point, along).toward(point.toward(end, along), along))
    }
  }

  edge
}

// Narrows a shape, and turns and scales it so that its length lies along `axis`.
fn posed(point: Point, slimness: F64, axis: Point) -> Point {
  across = point.y * slimness
  Point { x: point.x * axis.x - across * axis.y, y: point.x * axis.y + across * axis.x }
}
