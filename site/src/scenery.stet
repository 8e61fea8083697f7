// Paints the things that hold the sand.
import browser
import math { tau }
import ./grain_art { Pen }
import ./layout { Pose, loupe }

// The glass has a little room round the field, so the rim covers no grain.
pub const glass_radius = 280.0

pub fn circle(pen: Pen, x: F64, y: F64, radius: F64) {
  pen.begin_path()
  pen.arc(x, y, radius, 0, tau)
}

pub fn paint_loupe(pen: Pen, field: Pose) {
  pen.save()
  pen.translate(field.x, field.y)
  pen.scale(field.width / loupe.width, field.width / loupe.width)

  brass = pen.create_linear_gradient(-220, -220, 220, 220)
  for i, color in ["#f7e2a8", "#b98d45", "#ecd08c", "#8a6430", "#c59d55"] {
    brass.add_color_stop(F64(i) / 4.0, color)
  }

  pen.fill_style = brass
  circle(pen, 0.0, 0.0, 298.0)
  pen.fill()
  paint_ticks(pen)

  floor = pen.create_radial_gradient(-50, -60, 20, 0, 0, glass_radius)
  floor.add_color_stop(0, "#3f858c")
  floor.add_color_stop(0.8, "#2f6c77")
  floor.add_color_stop(1, "#235460")
  pen.fill_style = floor
  circle(pen, 0.0, 0.0, glass_radius + 2.0)
  pen.fill()
  pen.restore()
}

fn paint_ticks(pen: Pen) {
  pen.stroke_style = "rgb(60 38 10 / 0.55)"
  pen.line_width = 1.5
  pen.begin_path()
  for i in 0..120 {
    angle = tau * F64(i) / 120.0
    outer = if i % 10 == 0 { 295.0 } else { 288.0 }
    pen.move_to(glass_radius * angle.cos(), glass_radius * angle.sin())
    pen.line_to(outer * angle.cos(), outer * angle.sin())
  }

  pen.stroke()
}
