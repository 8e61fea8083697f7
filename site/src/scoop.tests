import random
import ./recipe { Notch, middling }
import ./texture { Texture }

fn texture_of(recipe: Recipe, seed: Int = 0) -> Texture {
  var rng = random.new(seed)
  measure(scoop(recipe, edit rng))
}

test "two scoops of a recipe have one texture, and different grains" (recipe: Recipe, seed: u32) {
  var rng = random.new(seed)
  first = scoop(recipe, edit rng)
  second = scoop(recipe, edit rng)
  expect measure(first) == measure(second)
  expect first.map(grain => grain.look) != second.map(grain => grain.look)
}

test "the dials run from fine, even and sharp to coarse, jumbled and smooth" {
  low = texture_of(Recipe { ..middling, size: 0, variety: 0, roundness: 0 })
  high = texture_of(Recipe { ..middling, size: 20, variety: 20, roundness: 20 })
  expect (low.width, low.spread, low.roundness) == (460, 6, 10)

  // So few grains leave out the far end of the curve, and fall just short of 1200.
  expect (high.width, high.spread, high.roundness) == (1196, 46, 90)
}

test "each notch of a dial raises its own measure, and barely moves the others" (recipe: Recipe) {
  before = texture_of(recipe)
  if Notch.of(recipe.size + 1) is some(size) {
    after = texture_of(Recipe { ..recipe, size })
    expect 104 * before.width < 100 * after.width < 106 * before.width
    expect (after.spread - before.spread).abs() <= 1 and after.roundness == before.roundness
  }

  if Notch.of(recipe.variety + 1) is some(variety) {
    after = texture_of(Recipe { ..recipe, variety })
    expect after.spread > before.spread
    expect (after.width - before.width).abs() <= 2 and after.roundness == before.roundness
  }

  if Notch.of(recipe.roundness + 1) is some(roundness) {
    expect texture_of(Recipe { ..recipe, roundness })
      == Texture { ..before, roundness: before.roundness + 4 }
  }
}

test "the ingredients are in the blend's proportions, to within a grain" (recipe: Recipe) {
  var rng = random.new(0)
  grains = scoop(recipe, edit rng)
  for mineral in Mineral.all {
    count = grains.count(grain => grain.mineral == mineral)
    expect (20 * count - grains.size * recipe.blend.share(mineral)).abs() < 20
  }
}

// The clamps are there for the proofs. One that was reached would quietly flatten a dial.
test "no setting of the dials reaches the clamp on a grain's width or on their count" {
  recipe = Recipe { ..middling, size: each(0..=20), variety: each(0..=20) }
  count = grain_count(recipe)
  expect 1 < count < 1000
  expect 120 < width_at(recipe, count - 1) and width_at(recipe, 0) < field_radius
}
