// The canvas that shows one sample.
import browser
import ./grain_art { Pen }
import ./layout
import ./lures
import ./on_show { Side }
import ./scene { Motion, Scene }
import ./scenery
import ./sprites { Sprites }
import ./stillness
import ./water
import ./wipes

pub view Picture(side: Side, label: Str) {
  <canvas
    key={wipes.count}
    id="picture-{side.name}"
    role="img"
    aria-label={label}
    on.mount={await animate(element, side)}
  ></canvas>
}

fn animate(canvas: HTMLCanvasElement, side: Side) {
  pen = canvas.get_context("2d") else return
  var motion = Motion(on_show.scene_of(side))
  var sprites = sprites_for(motion.scene, canvas)
  var last_frame = await Window.next_frame()
  loop {
    now = await Window.next_frame()
    scene = on_show.scene_of(side)
    is_stale = fit_to_screen(canvas, pen) or scene.pinch != motion.scene.pinch
    if is_stale { sprites = sprites_for(scene, canvas) }

    is_calm = stillness.is_preferred()
    is_rippling = scene.is_covered and not is_calm
    if is_stale or is_rippling or scene != motion.scene or not motion.is_still() {
      motion.show(scene)
      if is_calm { motion.finish() } else { motion.advance((now - last_frame) / 1000.0) }
      paint(pen, motion, sprites, if is_calm { 0.0 } else { now / 1000.0 }, side)
    }

    last_frame = now
  }
}

// A little finer than the canvas keeps their edges crisp when they land between pixels.
fn sprites_for(scene: Scene, canvas: HTMLCanvasElement) -> Sprites {
  Sprites(scene.pinch.grains, min(canvas.width * 5 / 4, 900))
}

// Gives the canvas a pixel for each of the screen's. Returns true if that wiped it.
fn fit_to_screen(canvas: HTMLCanvasElement, pen: Pen) -> Bool {
  pixels = (F64(canvas.client_width) * window.device_pixel_ratio).round().to_int_clamped(1, 1200)
  if pixels == canvas.width and pixels == canvas.height { return false }

  canvas.width = pixels
  canvas.height = pixels
  pen.scale(F64(pixels) / layout.side, F64(pixels) / layout.side)
  pen.image_smoothing_quality = :high
  true
}

fn paint(pen: Pen, motion: Motion, sprites: Sprites, seconds: F64, side: Side) {
  pen.clear_rect(0, 0, layout.side, layout.side)
  if motion.scene.piles is some(piles) {
    pen.global_alpha = motion.tubes_opacity()
    scenery.paint_tubes(pen, piles.sieve)
    if motion.is_still() { scenery.paint_marks(pen, motion.scene.marks) }
  }

  pen.global_alpha = motion.loupe_opacity()
  scenery.paint_loupe(pen, motion.field())
  pen.global_alpha = 1
  if motion.wave() < 1.0 { paint_grains(pen, motion, sprites) }

  if motion.wave() > 0.0 {
    water.paint_wave(pen, motion.wave(), seconds, side == :beach)
  }
}

fn paint_grains(pen: Pen, motion: Motion, sprites: Sprites) {
  poses = motion.poses()
  if motion.scene.spotlight is not none { pen.global_alpha = 0.16 }
  for i, pose in poses { sprites.stamp(pen, i, pose) }

  pen.global_alpha = 1
  suspects = motion.scene.spotlight else return
  for i in lures.standouts(motion.scene.pinch.grains, suspects) { sprites.stamp(pen, i, poses[i]) }
}
