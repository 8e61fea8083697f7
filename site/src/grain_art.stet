// Paints one grain in a circle of radius 1 round the pen's origin, lit from the upper left.
import browser
import math { pi, tau }
import random { Rng }
import ./grain { Grain }
import ./outline { Point, between, outline_of }
import ./recipe { Mineral }

pub type Pen = CanvasRenderingContext2D

// Fine sand has hundreds of grains to paint, and their facets would be too small to see.
const narrowest_faceted = 550

data Tint { hue: F64, saturation: F64, lightness: F64 }

fn Tint.lightened(self, by: F64, alpha: F64 = 1.0) -> Text {
  "hsl({@hue.round()} {@saturation.round()}% {(@lightness + by).round()}% / {alpha})"
}

// The three differ in lightness as well as hue, so they can be told apart without seeing color.
table tints(mineral: Mineral) -> (Tint, Tint) {
  :coral => (Tint { hue: 8.0, saturation: 44.0, lightness: 58.0 }, Tint { hue: 34.0, saturation: 66.0, lightness: 68.0 })
  :shell => (Tint { hue: 10.0, saturation: 20.0, lightness: 86.0 }, Tint { hue: 45.0, saturation: 55.0, lightness: 93.0 })
  :rock  => (Tint { hue: 200.0, saturation: 4.0, lightness: 11.0 }, Tint { hue: 290.0, saturation: 16.0, lightness: 22.0 })
}

// The pen's canvas has to be clear where the grain goes, since its markings are kept inside its
// edge by painting only over what's already there. That's much quicker than clipping.
pub fn paint(pen: Pen, grain: Grain) {
  var rng = random.stream(grain.look, 1)
  shape = outline_of(grain)
  tint = pick_tint(grain.mineral, edit rng)

  body = pen.create_radial_gradient(-0.3, -0.35, 0.05, 0, 0, 1.05)
  body.add_color_stop(0, tint.lightened(11.0))
  body.add_color_stop(0.55, tint.lightened(0.0))
  body.add_color_stop(1, tint.lightened(if grain.mineral == :rock { -6.0 } else { -15.0 }))
  pen.global_composite_operation = :source_over
  pen.fill_style = body
  trace_shape(pen, shape.edge)
  pen.fill()

  pen.global_composite_operation = :source_atop
  pen.stroke_style = tint.lightened(if grain.mineral == :rock { 26.0 } else { 12.0 }, alpha: 0.5)
  pen.line_width = 0.07
  pen.stroke()
  if grain.width >= narrowest_faceted {
    paint_facets(pen, shape.corners, 1.0 - F64(grain.roundness) / 100.0, edit rng)
  }

  match grain.mineral {
    :coral => paint_pits(pen, tint.lightened(-26.0, alpha: 0.5), grain.width, edit rng)
    :shell => paint_ribs(pen, grain.width, edit rng)
    :rock => paint_pits(pen, "rgb(205 220 190 / 0.3)", grain.width / 2, edit rng)
  }

  paint_gleam(pen, grain)

  pen.global_composite_operation = :destination_over
  pen.translate(0.07, 0.1)
  pen.fill_style = "rgb(3 22 28 / 0.4)"
  trace_shape(pen, shape.edge)
  pen.fill()
}

fn pick_tint(mineral: Mineral, edit rng: Rng) -> Tint {
  (low, high) = tints(mineral)
  Tint {
    hue: between(edit rng, low.hue, high.hue),
    saturation: between(edit rng, low.saturation, high.saturation),
    lightness: between(edit rng, low.lightness, high.lightness),
  }
}

pub fn trace_shape(pen: Pen, points: [Point]) {
  pen.begin_path()
  for point in points { pen.line_to(point.x, point.y) }
  pen.close_path()
}

// Flat faces run up to a peak, and fade as the grain wears.
fn paint_facets(pen: Pen, corners: [Point], freshness: F64, edit rng: Rng) {
  peak = Point { x: between(edit rng, -0.3, 0.2), y: between(edit rng, -0.3, 0.2) }
  for i, corner in corners {
    next = corners[(i + 1) % corners.size]
    light = -(corner.x + next.x + corner.y + next.y) / 2.4 + between(edit rng, -0.3, 0.3)
    alpha = (light.abs() * freshness * 0.27).round_to(2)
    pen.fill_style = if light > 0.0 {
      "rgb(255 250 240 / {alpha})"
    } else {
      "rgb(40 15 25 / {alpha})"
    }

    trace_shape(pen, [peak, peak.toward(corner, 1.5), peak.toward(next, 1.5)])
    pen.fill()
  }
}

// A wider grain has more pits, and not larger ones.
fn paint_pits(pen: Pen, color: Str, width: Int, edit rng: Rng) {
  count = 2 + width * width / 70_000
  pen.fill_style = color
  pen.begin_path()
  for i in 0..min(count, 90) {
    angle = 2.4 * F64(i) + between(edit rng, 0.0, 0.7)
    reach = 0.85 * ((F64(i) + rng.float()) / F64(min(count, 90))).sqrt()
    radius = between(edit rng, 0.13, 0.3) / F64(min(count, 90) + 3).sqrt()
    (x, y) = (reach * angle.cos(), reach * angle.sin())
    pen.move_to(x + radius, y)
    pen.arc(x, y, radius, 0, tau)
  }

  pen.fill()
}

// Growth lines curve round the hinge of the shell that the chip came from.
fn paint_ribs(pen: Pen, width: Int, edit rng: Rng) {
  hinge = between(edit rng, 0.0, tau)
  count = 3 + width / 350
  hue = between(edit rng, 270.0, 400.0).round()
  pen.stroke_style = "hsl({hue} 40% 58% / 0.3)"
  for i in 0..count {
    radius = 1.1 + 1.8 * (F64(i) + between(edit rng, 0.2, 0.8)) / F64(count)
    spread = 0.95 / (2.0 * radius).sqrt()
    pen.line_width = between(edit rng, 0.2, 0.6) / F64(count)
    pen.begin_path()
    pen.arc(2.0 * hinge.cos(), 2.0 * hinge.sin(), radius, hinge + pi - spread, hinge + pi + spread)
    pen.stroke()
  }
}

// Worn grains are polished, and shell most of all.
fn paint_gleam(pen: Pen, grain: Grain) {
  polish = F64(grain.roundness) / (if grain.mineral == :shell { 100.0 } else { 220.0 })
  gleam = pen.create_radial_gradient(-0.28, -0.32, 0, -0.28, -0.32, 0.36)
  gleam.add_color_stop(0, "rgb(255 255 255 / {polish.round_to(2)})")
  gleam.add_color_stop(1, "rgb(255 255 255 / 0)")
  pen.fill_style = gleam
  pen.fill_rect(-0.7, -0.7, 0.8, 0.8)
}
