// Chooses each beach along the coast from the one before it.
import random { Rng }
import ./recipe { Blend, Mineral, Notch, Property, Recipe, middling, top_notch }

// One property leaps between beaches, and the others only drift.
const shortest_leap = 7
const longest_drift = 4

// Below this size, it's hard to tell jagged from smooth on a phone.
const finest_coarse_size = 7

pub fn first_beach(edit rng: Rng) -> Recipe {
  Recipe {
    size: moved(middling.size, 2 + rng.below(6), edit rng),
    variety: moved(middling.variety, 2 + rng.below(6), edit rng),
    roundness: moved(middling.roundness, 2 + rng.below(6), edit rng),
    blend: reblended(middling.blend, commonest(middling.blend), 3 + rng.below(3), edit rng),
  }
}

pub fn next_beach(last: Recipe, weakest: Property, edit rng: Rng) -> Recipe {
  claim varies_most(last, result, weakest) and leaps_only_in(last, result, weakest)

  Recipe {
    size: next_notch(last.size, weakest == :size, edit rng),
    variety: next_notch(last.variety, weakest == :variety, edit rng),
    roundness: next_notch(last.roundness, weakest == :roundness, edit rng),
    blend: next_blend(last.blend, weakest == :ingredients, edit rng),
  }
}

// Gives the next beach another size if it's too fine. Otherwise it draws no random number, so that
// the beach's grains fall as they would have.
pub fn kept_coarse(last: Recipe, next: Recipe, weakest: Property, edit rng: Rng) -> Recipe {
  claim not is_too_fine(last, result) and result == Recipe { ..next, size: result.size }
  claim if not is_too_fine(last, next) { result == next and identical(rng, old rng) }
  claim if leaps_only_in(last, next, weakest) { leaps_only_in(last, result, weakest) }

  if next.size >= min(finest_coarse_size, last.size + 1) { return next }
  Recipe { ..next, size: next_coarse_size(last.size, weakest == :size, edit rng) }
}

pub spec fn is_too_fine(last: Recipe, next: Recipe) -> Bool {
  if last.size < 7 { next.size <= last.size } else { next.size < 7 }
}

pub spec fn varies_most(last: Recipe, next: Recipe, property: Property) -> Bool {
  every other: Property {
    other == property or last.distance(next, other) < last.distance(next, property)
  }
}

// That change is too large to miss, and no other property stays just as it was.
pub spec fn leaps_only_in(last: Recipe, next: Recipe, property: Property) -> Bool {
  every other: Property {
    notches = last.distance(next, other)
    if other == property { notches >= 7 } else { 1 <= notches <= 4 }
  }
}

// A leap may go to the far end of the dial. Shorter ones would keep landing near its middle, and
// reward a player who left the dials alone.
fn next_notch(notch: Notch, is_leap: Bool, edit rng: Rng) -> Notch {
  moved(notch, stride(is_leap, max(notch, top_notch - notch), edit rng), edit rng)
}

// A size with no room for a leap above it has room for one below it that's still coarse.
fn next_coarse_size(size: Notch, is_leap: Bool, edit rng: Rng) -> Notch {
  if size + shortest_leap <= top_notch {
    size + stride(is_leap, top_notch - size, edit rng)
  } else {
    size - stride(is_leap, size - finest_coarse_size, edit rng)
  }
}

// The commonest ingredient has at least a third of the dial, so it always has a leap to give.
fn next_blend(blend: Blend, is_leap: Bool, edit rng: Rng) -> Blend {
  amount = stride(is_leap, blend.share(commonest(blend)), edit rng)
  chosen = Mineral.all[rng.below(3)]
  giver = if blend.share(chosen) >= amount { chosen } else { commonest(blend) }
  reblended(blend, giver, amount, edit rng)
}

fn stride(is_leap: Bool, room: Notch, edit rng: Rng) -> Notch {
  proved require room >= shortest_leap

  if is_leap {
    shortest_leap + rng.below(room - shortest_leap + 1)
  } else {
    1 + rng.below(longest_drift)
  }
}

fn moved(notch: Notch, by: Notch, edit rng: Rng) -> Notch {
  proved require by <= max(notch, top_notch - notch)
  claim (result - notch).abs() == by

  can_rise = notch + by <= top_notch
  can_fall = notch - by >= 0
  if can_rise and (not can_fall or rng.below(2) == 0) { notch + by } else { notch - by }
}

// Moves notches from one ingredient to either of the others.
fn reblended(blend: Blend, giver: Mineral, amount: Notch, edit rng: Rng) -> Blend {
  proved require amount <= blend.share(giver)
  claim blend.distance(result) == amount

  (to_first, to_second) = if rng.below(2) == 0 { (amount, 0) } else { (0, amount) }
  match giver {
    :coral => Blend { coral: blend.coral - amount, shell: blend.shell + to_first }
    :shell => Blend { coral: blend.coral + to_first, shell: blend.shell - amount }
    :rock => Blend { coral: blend.coral + to_first, shell: blend.shell + to_second }
  }
}

fn commonest(blend: Blend) -> Mineral {
  if blend.share(:rock) > max(blend.coral, blend.shell) { return :rock }
  if blend.shell > blend.coral { :shell } else { :coral }
}

pub const names: List<Text> = [
  "Parrotfish Point", "Turtle Notch", "Cowrie Cove", "Frigate Spit", "Urchin Gap", "Manta Landing",
  "Pandanus Bay", "Hermit Strand", "Conch Hollow", "Noddy Cay", "Wrasse Reach", "Limpet Ledge",
  "Trade Wind Bar", "Ghost Crab Flat", "Nautilus Inlet",
]
