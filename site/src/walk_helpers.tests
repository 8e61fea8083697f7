// Plays a Walk as helpers.tests plays the page, to find the grains that the page should be showing.
import ./recipe { Blend, Recipe }
import ./walk { Walk }

// Sieves this many beaches with the dials as they stand, and moves on from each.
pub fn after_beaches(take start: Walk, count: Int) -> Walk {
  var walk = start
  for _ in 0..count {
    walk.look()
    walk.look_away()
    walk.sieve()
    walk.move_on()
  }

  walk
}

// Pours a pinch for each step of `set_dials`, so that this walk has the same grains as the page.
pub fn follow_dials(edit walk: Walk, recipe: Recipe) {
  walk.set_dials(Recipe { ..walk.dials, size: recipe.size })
  walk.set_dials(Recipe { ..walk.dials, variety: recipe.variety })
  walk.set_dials(Recipe { ..walk.dials, roundness: recipe.roundness })
  for coral in [walk.dials.blend.coral, recipe.blend.coral] {
    walk.set_dials(Recipe { ..recipe, blend: Blend { coral, shell: 20 - coral } })
  }

  walk.set_dials(recipe)
}
