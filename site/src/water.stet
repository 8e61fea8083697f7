// Paints the wave that hides a sample, and the parrotfish that lives in it.
import browser
import math { tau }
import ./grain_art { Pen }
import ./layout { loupe }
import ./outline { interpolate }
import ./scenery { circle, glass_radius }

// `tide` runs from 0, when the wave has drawn back out of sight, to 1, when it covers the glass.
pub fn paint_wave(pen: Pen, tide: F64, seconds: F64, has_fish: Bool) {
  pen.save()
  pen.translate(loupe.x, loupe.y)
  circle(pen, 0.0, 0.0, glass_radius + 2.0)
  pen.clip()

  front = interpolate(-345.0, 345.0, tide)
  fill_to(pen, front + 24.0, seconds + 2.0, "rgb(255 255 255 / 0.35)")
  fill_to(pen, front + 8.0, seconds, "#f2fbf7")
  fill_to(pen, front - 12.0, seconds + 0.7, "#8fe0d4")

  // The water is opaque, so that nothing can be learned of the sand beneath it.
  depth = pen.create_linear_gradient(0, front - 640.0, 0, front)
  depth.add_color_stop(0, "#0a5a80")
  depth.add_color_stop(0.55, "#1596ab")
  depth.add_color_stop(1, "#55cfc4")
  pen.fill_style = depth
  trace_front(pen, front - 30.0, seconds + 1.1)
  pen.fill()

  pen.translate(0, front - 345.0)
  paint_ripples(pen, seconds)
  if has_fish { paint_fish(pen, seconds) }
  pen.restore()
}

fn fill_to(pen: Pen, front: F64, seconds: F64, color: Str) {
  pen.fill_style = color
  trace_front(pen, front, seconds)
  pen.fill()
}

fn trace_front(pen: Pen, front: F64, seconds: F64) {
  pen.begin_path()
  for step in -30..=30 {
    x = 10.0 * F64(step)
    pen.line_to(
      x,
      front + 13.0 * (x / 55.0 + seconds * 2.0).sin() + 5.0 * (x / 19.0 - seconds * 3.0).sin(),
    )
  }

  pen.line_to(300, -400)
  pen.line_to(-300, -400)
}

// Two sets of wavering lines cross, like the net of sunlight on a lagoon's floor.
fn paint_ripples(pen: Pen, seconds: F64) {
  pen.stroke_style = "rgb(220 255 250 / 0.09)"
  for slope in [-0.22, 0.3] {
    for row in -6..=5 {
      phase = F64(row) * 1.9 + slope * 9.0
      pen.line_width = 5.0 + 3.0 * (phase + seconds).sin()
      pen.begin_path()
      for step in -20..=20 {
        x = 15.0 * F64(step)
        sway = 13.0 * (x / 47.0 + phase + seconds * 0.7).sin()
          + 7.0 * (x / 29.0 - phase * 2.0 - seconds).sin()
        pen.line_to(x, F64(row) * 50.0 + slope * x + sway)
      }

      pen.stroke()
    }
  }
}

fn paint_fish(pen: Pen, seconds: F64) {
  lap = seconds * 0.3
  pen.translate(105.0 * lap.sin(), -70.0 + 22.0 * (lap * 2.3).sin())

  // It turns at each end of its beat, and is seen head on for a moment.
  pen.scale(1.25 * (lap.cos() * 7.0).tanh(), 1.25)
  pen.rotate(0.1 * (lap * 2.3).cos())

  pen.save()
  pen.translate(-62, 0)
  pen.scale(0.88 + 0.12 * (seconds * 5.0).sin(), 1)
  fill_path(pen, "#f58fa8", "M8-10Q-18-18-48-38Q-26 0-48 38Q-18 18 8 10Z")
  fill_path(pen, "#2860c4", "M8-6Q-14-8-33-20Q-23 0-33 20Q-14 8 8 6Z")
  pen.restore()

  fill_path(pen, "#f58fa8", "M42-32Q0-60-52-30L-52-12ZM2 32Q-26 50-52 27L-50 12Z")
  fill_path(pen, "#31d6a4", "M80 2C74-46-12-52-64-11L-64 11C-12 48 66 44 80 8Z")
  fill_path(pen, "#a5f0cf", "M79 10C62 44-12 48-64 11C-10 30 44 28 79 10Z")
  paint_scales(pen)
  fill_path(pen, "#f58fa8", "M74-12Q54 2 34-2Q52 8 76-5ZM72 20Q54 12 40 20Q54 18 67 25Z")
  fill_path(pen, "#fdf6e3", "M74-7Q90-4 89 6L74 7ZM74 8L87 8Q85 17 72 17Z")
  for (radius, color) in [(7.5, "#ffd76a"), (4.2, "#10222e")] {
    pen.fill_style = color
    circle(pen, 52.0, -13.0, radius)
    pen.fill()
  }

  pen.translate(28, 8)
  pen.rotate(0.3 * (seconds * 4.0).sin())
  fill_path(pen, "#ffd76a", "M0 0Q-18-10-38 2Q-28 22 0 5Z")
}

fn paint_scales(pen: Pen) {
  pen.stroke_style = "rgb(245 120 160 / 0.7)"
  pen.line_width = 2
  for column in 0..6 {
    rows = 5 - column / 2 - column % 2
    for row in 0..rows {
      pen.begin_path()
      pen.arc(
        26.0 - 13.0 * F64(column),
        12.0 * (F64(row) - F64(rows - 1) / 2.0) - 2.0,
        6.5,
        tau * 0.3,
        tau * 0.7,
      )
      pen.stroke()
    }
  }
}

fn fill_path(pen: Pen, color: Str, path: Str) {
  pen.fill_style = color
  pen.fill(Path2D(path))
}
