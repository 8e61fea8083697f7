import random
import ./piles { pile_both }
import ./pinch { pour }
import ./recipe { Recipe, middling }
import ./sieve { Sieve }

fn pinch_of(recipe: Recipe, seed: Int = 1) -> Pinch {
  var rng = random.new(seed)
  pour(recipe, edit rng)
}

fn piled(pinch: Pinch, sieve: Sieve) -> Scene {
  Scene { pinch, piles: pile_both(pinch, pinch, sieve, :bulk).0 }
}

test "every grain has landed by the time that sifting ends" (recipe: Recipe, sieve: Sieve) {
  pinch = pinch_of(recipe)
  var motion = Motion(Scene { pinch })
  motion.show(piled(pinch, sieve))
  motion.advance(sift_seconds - 0.01)
  expect not motion.is_still() and motion.poses() == motion.scene.poses()
  motion.advance(0.02)
  expect motion.is_still() and motion.loupe_opacity() == 0.0
}

test "grains that are sent elsewhere in mid-air go on from where they are" {
  pinch = pinch_of(middling)
  var motion = Motion(Scene { pinch })
  motion.show(piled(pinch, :width))
  motion.advance(1.8)
  in_flight = motion.poses()
  motion.show(Scene { pinch })
  expect motion.poses() == in_flight
  motion.advance(1.0)
  expect motion.poses() == layout.in_field(pinch, loupe) and motion.loupe_opacity() == 1.0
}

test "a new beach is under the wave from its very first frame" {
  var motion = Motion(piled(pinch_of(middling), :width))
  motion.show(Scene { pinch: pinch_of(middling, seed: 2), is_covered: true })
  expect motion.wave() == 1.0 and motion.is_still()
}
