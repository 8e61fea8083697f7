// Says which way to turn a dial after a try in practice.
import ./recipe { Blend, Mineral, Property, Recipe }
import ./score { compare }
import ./texture { Texture }

pub type Hint =
  | coarser
  | finer
  | more_jumbled
  | more_alike
  | smoother
  | more_jagged
  | trade(more: Mineral, less: Mineral)

// The recipes only serve to pass over an ingredient that's already right.
pub fn hint_for(beach: Recipe, seen: Texture, dials: Recipe, made: Texture) -> Hint? {
  require seen.width > 0 and made.width > 0
  claim is_hint_for(result, beach.blend, seen, dials.blend, made)

  // There's a notch of the one to give up, and trading it for the other gets nearer to the beach.
  claim if result is some(:trade(more, less)) {
    dials.blend.share(less) > 0 and every turned: Blend {
      if is_traded(dials.blend, more, less, turned) {
        turned.distance(beach.blend) < dials.blend.distance(beach.blend)
      }
    }
  }

  // It passes over an ingredient whose dial is already right.
  claim if result is some(:trade(more, less)) {
    every named in [more, less] { dials.blend.share(named) != beach.blend.share(named) }
  }

  score = compare(seen, made)
  if score.total() == 100 { return none }
  match score.weakest() {
    :size => if made.width < seen.width { :coarser } else { :finer }
    :variety => if made.spread < seen.spread { :more_jumbled } else { :more_alike }
    :roundness => if made.roundness < seen.roundness { :smoother } else { :more_jagged }
    :ingredients => :trade(
      more: furthest_below(dials.blend, made, beach.blend, seen),
      less: furthest_below(beach.blend, seen, dials.blend, made),
    )
  }
}

// The ingredient whose share of one sample is furthest below its share of the other. With few
// grains, rounding can make one whose dial is right look as far out as one whose dial isn't.
fn furthest_below(blend: Blend, texture: Texture, other_blend: Blend, other: Texture) -> Mineral {
  Mineral.all
      .filter(mineral => blend.share(mineral) < other_blend.share(mineral))
      .min_by(mineral => texture.share(mineral) - other.share(mineral))
    else panic("the right blend is never what's matched worst")
}

pub spec fn is_hint_for(
  hint: Hint?,
  beach: Blend,
  seen: Texture,
  dials: Blend,
  made: Texture,
) -> Bool {
  score = compare(seen, made)
  some(given) = hint else return score.total() == 100
  score.total() < 100 and match given {
    :coarser => score.weakest() == :size and made.width < seen.width
    :finer => score.weakest() == :size and made.width > seen.width
    :more_jumbled => score.weakest() == :variety and made.spread < seen.spread
    :more_alike => score.weakest() == :variety and made.spread > seen.spread
    :smoother => score.weakest() == :roundness and made.roundness < seen.roundness
    :more_jagged => score.weakest() == :roundness and made.roundness > seen.roundness
    :trade(more, less) => {
      (short, over) = (furthest_short(made, seen), furthest_short(seen, made))
      score.weakest() == :ingredients
        and (more == short or dials.share(short) >= beach.share(short))
        and (less == over or dials.share(over) <= beach.share(over))
    }
  }
}

// This goes by the grains alone. A tie goes to coral, then shell.
spec fn furthest_short(texture: Texture, of: Texture) -> Mineral {
  (coral, shell, rock) =
    (of.coral - texture.coral, of.shell - texture.shell, of.rock - texture.rock)
  if coral >= shell and coral >= rock { :coral } else if shell >= rock { :shell } else { :rock }
}

spec fn is_traded(blend: Blend, more: Mineral, less: Mineral, turned: Blend) -> Bool {
  turned.share(more) == blend.share(more) + 1 and turned.share(less) == blend.share(less) - 1
}

pub fn Hint.words(self) -> Text {
  match self {
    :coarser => "Try coarser"
    :finer => "Try finer"
    :more_jumbled => "Try more jumbled"
    :more_alike => "Try more alike"
    :smoother => "Try smoother"
    :more_jagged => "Try more jagged"
    :trade(more, less) => "Try more {more.name} and less {less.name}"
  }
}
