// Paints the things that hold the sand.
import browser
import math { tau }
import ./grain_art { Pen }
import ./layout { Pose, loupe, side, sieve_height, tube_floor, tube_top }
import ./sieve { Sieve }

// The glass has a little room round the field, so the rim covers no grain.
pub const glass_radius = 280.0

pub fn circle(pen: Pen, x: F64, y: F64, radius: F64) {
  pen.begin_path()
  pen.arc(x, y, radius, 0, tau)
}

pub fn paint_loupe(pen: Pen, field: Pose) {
  pen.save()
  pen.translate(field.x, field.y)
  pen.scale(field.width / loupe.width, field.width / loupe.width)

  brass = pen.create_linear_gradient(-220, -220, 220, 220)
  for i, color in ["#f7e2a8", "#b98d45", "#ecd08c", "#8a6430", "#c59d55"] {
    brass.add_color_stop(F64(i) / 4.0, color)
  }

  pen.fill_style = brass
  circle(pen, 0.0, 0.0, 298.0)
  pen.fill()
  paint_ticks(pen)

  floor = pen.create_radial_gradient(-50, -60, 20, 0, 0, glass_radius)
  floor.add_color_stop(0, "#3f858c")
  floor.add_color_stop(0.8, "#2f6c77")
  floor.add_color_stop(1, "#235460")
  pen.fill_style = floor
  circle(pen, 0.0, 0.0, glass_radius + 2.0)
  pen.fill()
  pen.restore()
}

fn paint_ticks(pen: Pen) {
  pen.stroke_style = "rgb(60 38 10 / 0.55)"
  pen.line_width = 1.5
  pen.begin_path()
  for i in 0..120 {
    angle = tau * F64(i) / 120.0
    outer = if i % 10 == 0 { 295.0 } else { 288.0 }
    pen.move_to(glass_radius * angle.cos(), glass_radius * angle.sin())
    pen.line_to(outer * angle.cos(), outer * angle.sin())
  }

  pen.stroke()
}

pub fn paint_tubes(pen: Pen, sieve: Sieve) {
  count = sieve.column_count()
  for place in 0..count {
    tube = layout.tube(place, count)
    glass = pen.create_linear_gradient(tube.left, 0, tube.left + tube.width, 0)
    for (stop, color) in [(0.0, "#2a606c"), (0.2, "#397c85"), (1.0, "#245561")] {
      glass.add_color_stop(stop, color)
    }

    pen.fill_style = glass
    pen.stroke_style = "rgb(200 240 240 / 0.35)"
    pen.line_width = 1.5
    pen.begin_path()
    pen.round_rect(tube.left - 3.0, tube_top, tube.width + 6.0, tube_floor - tube_top + 4.0, [
      2, 2, 8, 8,
    ])
    pen.fill()
    pen.stroke()
    paint_mesh(pen, place, count, if sieve == :width { 2.5 * 1.41.powi(place) } else { 7.0 })
  }
}

// A stretch of brass mesh lies over each tube. A sieve for widths gets coarser as it goes down.
fn paint_mesh(pen: Pen, place: Int, count: Int, hole: F64) {
  (left, right) = (side * F64(place) / F64(count), side * F64(place + 1) / F64(count))
  pen.stroke_style = "#e3c07a"
  pen.line_width = 7
  pen.set_line_dash([2.0, hole])
  pen.begin_path()
  pen.move_to(left, sieve_height(left) + 4.0)
  pen.line_to(right, sieve_height(right) + 4.0)
  pen.stroke()
  pen.set_line_dash(List<F64>())
  pen.line_width = 1.5
  pen.stroke()
}

// Rules a line across each tube at the level that the other sample reached.
pub fn paint_marks(pen: Pen, levels: [F64]) {
  for place, level in levels {
    if level == 0.0 { continue }
    tube = layout.tube(place, levels.size)
    pen.fill_style = "#6fdccf"
    pen.fill_rect(tube.left - 5.0, tube_floor - level - 2.0, tube.width + 10.0, 4)
  }
}
