// A pinch is a scoop of grains laid out under the loupe. The same list is drawn, scored and sieved.
import random { Rng }
import ./grain { Grain, field_radius }
import ./packing { Spot }
import ./recipe { Recipe }
import ./scoop { is_scoop_of }
import ./score { Score, is_score_of }
import ./texture { measure }

const most_tries = 20

// Every grain is in full view: none is cut off by the rim, and none lies under another.
pub type Pinch { pub readonly grains: List<Grain>, pub readonly spots: List<Spot> }
  claim is_in_full_view(@grains, @spots)

// This shares nothing with the two checks below, so that a slip in one of them can't change it too.
spec fn is_in_full_view(grains: [Grain], spots: [Spot]) -> Bool {
  grains.size > 0
    and spots.size == grains.size
    and (every i in 0..grains.size {
      squared_span(spots[i], Spot { x: 0, y: 0 }) <= (12_000 - grains[i].width).power(2)
    })
    and every i in 0..grains.size {
      every j in 0..i {
        squared_span(spots[i], spots[j]) >= (grains[i].width + grains[j].width).power(2)
      }
    }
}

// The square of twice the distance between two spots.
spec fn squared_span(a: Spot, b: Spot) -> Int { 4 * ((a.x - b.x).power(2) + (a.y - b.y).power(2)) }

// These two double every length, so as to work with widths and not their halves.
fn is_in_field(grain: Grain, spot: Spot) -> Bool {
  room = 2 * field_radius - grain.width
  4 * (spot.x * spot.x + spot.y * spot.y) <= room * room
}

fn are_apart(a: Grain, at_a: Spot, b: Grain, at_b: Spot) -> Bool {
  (dx, dy) = (at_a.x - at_b.x, at_a.y - at_b.y)
  reach = a.width + b.width
  4 * (dx * dx + dy * dy) >= reach * reach
}

// Returns none if any grain would be partly hidden.
pub fn Pinch.of(grains: [Grain], spots: [Spot]) -> Pinch? {
  claim (result is not none) == is_in_full_view(grains, spots)
  claim if result is some(pinch) { pinch.grains == grains and pinch.spots == spots }

  if grains.is_empty() or spots.size != grains.size { return none }
  for i in 0..grains.size {
    if not is_in_field(grains[i], spots[i]) { return none }
    for j in 0..i {
      if not are_apart(grains[i], spots[i], grains[j], spots[j]) { return none }
    }
  }

  Pinch { grains, spots }
}

pub fn pour(recipe: Recipe, edit rng: Rng) -> Pinch {
  // No grain is left out to make room.
  claim is_scoop_of(result.grains, recipe)

  grains = scoop.scoop(recipe, edit rng)
  for _ in 0..most_tries {
    if Pinch.of(grains, packing.arrange(grains, edit rng)) is some(pinch) { return pinch }
  }

  panic("the grains wouldn't settle")
}

pub fn judge(beach: Pinch, mix: Pinch) -> Score {
  claim is_score_of(result, measure(beach.grains), measure(mix.grains))

  score.compare(measure(beach.grains), measure(mix.grains))
}
