// Chooses each beach along the coast from the one before it.
import random { Rng }
import ./recipe { Blend, Mineral, Notch, Property, Recipe, middling, top_notch }

// One property leaps between beaches, and the others only drift.
const shortest_leap = 7
const longest_drift = 4

// From any notch, there's room to move this far in at least one direction.
type Stride = Int where 0 <= it <= top_notch / 2

pub fn first_beach(edit rng: Rng) -> Recipe {
  Recipe {
    size: moved(middling.size, 2 + rng.below(6), edit rng),
    variety: moved(middling.variety, 2 + rng.below(6), edit rng),
    roundness: moved(middling.roundness, 2 + rng.below(6), edit rng),
    blend: reblended(middling.blend, 3 + rng.below(3), edit rng),
  }
}

pub fn next_beach(last: Recipe, weakest: Property, edit rng: Rng) -> Recipe {
  claim varies_most(last, result, weakest)

  // The change is too large to miss.
  claim last.distance(result, weakest) >= 7

  size = stride(weakest == :size, edit rng)
  variety = stride(weakest == :variety, edit rng)
  roundness = stride(weakest == :roundness, edit rng)
  ingredients = stride(weakest == :ingredients, edit rng)
  Recipe {
    size: moved(last.size, size, edit rng),
    variety: moved(last.variety, variety, edit rng),
    roundness: moved(last.roundness, roundness, edit rng),
    blend: reblended(last.blend, ingredients, edit rng),
  }
}

pub spec fn varies_most(last: Recipe, next: Recipe, property: Property) -> Bool {
  every other: Property {
    other == property or last.distance(next, other) < last.distance(next, property)
  }
}

fn stride(is_leap: Bool, edit rng: Rng) -> Stride {
  if is_leap { shortest_leap + rng.below(4) } else { 1 + rng.below(longest_drift) }
}

fn moved(notch: Notch, by: Stride, edit rng: Rng) -> Notch {
  claim (result - notch).abs() == by

  can_rise = notch + by <= top_notch
  can_fall = notch - by >= 0
  if can_rise and (not can_fall or rng.below(2) == 0) { notch + by } else { notch - by }
}

// Moves notches from the commonest ingredient to one of the others. It has at least a third of the
// dial, which is enough for the shortest leap.
fn reblended(blend: Blend, by: Stride, edit rng: Rng) -> Blend {
  claim min(by, shortest_leap) <= blend.distance(result) <= by

  giver = commonest(blend)
  amount = min(by, blend.share(giver))
  (to_first, to_second) = if rng.below(2) == 0 { (amount, 0) } else { (0, amount) }
  match giver {
    :coral => Blend { coral: blend.coral - amount, shell: blend.shell + to_first }
    :shell => Blend { coral: blend.coral + to_first, shell: blend.shell - amount }
    :rock => Blend { coral: blend.coral + to_first, shell: blend.shell + to_second }
  }
}

fn commonest(blend: Blend) -> Mineral {
  if blend.share(:rock) > max(blend.coral, blend.shell) { return :rock }
  if blend.shell > blend.coral { :shell } else { :coral }
}

pub const names: List<Text> = [
  "Parrotfish Point", "Turtle Notch", "Cowrie Cove", "Frigate Spit", "Urchin Gap", "Manta Landing",
  "Pandanus Bay", "Hermit Strand", "Conch Hollow", "Noddy Cay", "Wrasse Reach", "Limpet Ledge",
  "Trade Wind Bar", "Ghost Crab Flat", "Nautilus Inlet",
]
