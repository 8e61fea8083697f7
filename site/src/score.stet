// Scores one sample's texture against another's.
import ./grain { percent }
import ./recipe { Mineral, Property }
import ./texture { Texture }

pub type Points = Int where 0 <= it <= 100

// The points lost in each property. A loss goes on past 100, so that of two properties that scored
// nothing, the worse is still known.
pub type Loss = Int where it >= 0

pub data Score { size: Loss, variety: Loss, roundness: Loss, ingredients: Loss }

// The gap that scores nothing. Each is about nine notches of its dial, so that the four properties'
// points can be compared.
table hopeless_gap(property: Property) -> Int {
  :size        => 50
  :variety     => 18
  :roundness   => 36
  :ingredients => 45
}

// Everything that gives the page a score claims this of it.
pub spec fn is_score_of(score: Score, beach: Texture, mix: Texture) -> Bool {
  has_losses_of(score, beach, mix) and (score.total() == 100) == is_true_match(beach, mix)
}

// Each property loses points evenly with its own gap. This is written apart from `compare`, so that
// a slip there can't change it too.
spec fn has_losses_of(score: Score, beach: Texture, mix: Texture) -> Bool {
  (narrow, wide) = (min(beach.width, mix.width), max(beach.width, mix.width))
  misplaced = (beach.coral - mix.coral).abs()
    + (beach.shell - mix.shell).abs()
    + (beach.rock - mix.rock).abs()
  narrow > 0
    and score.size == 2 * ((200 * (wide - narrow) + narrow) / (2 * narrow))
    and score.variety == 100 * (beach.spread - mix.spread).abs() / 18
    and score.roundness == 100 * (beach.roundness - mix.roundness).abs() / 36
    and score.ingredients == 100 * ((misplaced + 1) / 2) / 45
}

// Every measure is the same, but for half a percent in the average width.
spec fn is_true_match(beach: Texture, mix: Texture) -> Bool {
  (beach.spread, beach.roundness) == (mix.spread, mix.roundness)
    and (beach.coral, beach.shell, beach.rock) == (mix.coral, mix.shell, mix.rock)
    and 200 * (beach.width - mix.width).abs() < min(beach.width, mix.width)
}

pub fn compare(beach: Texture, mix: Texture) -> Score {
  require beach.width > 0 and mix.width > 0
  claim is_score_of(result, beach, mix)
  claim if beach == mix { result.total() == 100 }

  // The wider average is compared with the narrower, so too coarse costs the same as too fine.
  wider_by = percent((beach.width - mix.width).abs(), min(beach.width, mix.width))
  misplaced = Mineral.all.sum(mineral => (beach.share(mineral) - mix.share(mineral)).abs())
  Score {
    size: loss_for(:size, wider_by),
    variety: loss_for(:variety, (beach.spread - mix.spread).abs()),
    roundness: loss_for(:roundness, (beach.roundness - mix.roundness).abs()),
    // A grain of the wrong ingredient is one too many here and one too few there.
    ingredients: loss_for(:ingredients, misplaced.ceil_div(2)),
  }
}

fn loss_for(property: Property, gap: Int) -> Loss {
  require gap >= 0

  100 * gap / hopeless_gap(property)
}

pub proof fn closer_never_loses_more(property: Property, near: Size, far: Size) {
  claim if near <= far { loss_for(property, near) <= loss_for(property, far) }
}

pub fn Score.of(self, property: Property) -> Points {
  claim result == 100 - min([@size, @variety, @roundness, @ingredients][Int(property)], 100)

  max(0, 100 - @loss(property))
}

fn Score.loss(self, property: Property) -> Loss {
  match property {
    :size => @size
    :variety => @variety
    :roundness => @roundness
    :ingredients => @ingredients
  }
}

// The average is rounded down, so that 100 means that all four are.
pub fn Score.total(self) -> Points {
  claim 0 <= Property.all.sum(property => @of(property)) - 4 * result < 4

  (@of(:size) + @of(:variety) + @of(:roundness) + @of(:ingredients)) / 4
}

// In a tie, this is the one whose dial comes first.
pub fn Score.weakest(self) -> Property {
  spec losses = [@size, @variety, @roundness, @ingredients]
  claim every property: Property {
    @of(result) <= @of(property) and losses[Int(result)] >= losses[Int(property)]
  }

  claim every earlier in 0..Int(result) { losses[earlier] < losses[Int(result)] }

  Property.all.min_by(property => -@loss(property)) else panic("there are four properties")
}
