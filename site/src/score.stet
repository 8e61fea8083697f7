// Scores one sample's texture against another's.
import ./grain { percent }
import ./recipe { Mineral, Property }
import ./texture { Texture }

pub type Points = Int where 0 <= it <= 100

pub data Score { size: Points, variety: Points, roundness: Points, ingredients: Points }

// The gap that scores nothing. Each is about nine notches of its dial, so that the four properties'
// points can be compared.
table hopeless_gap(property: Property) -> Int {
  :size        => 50
  :variety     => 18
  :roundness   => 36
  :ingredients => 45
}

pub fn compare(beach: Texture, mix: Texture) -> Score {
  require beach.width > 0 and mix.width > 0
  claim if beach == mix { result.total() == 100 }

  // Only a true match gets full marks.
  claim if result.total() == 100 {
    beach.spread == mix.spread
      and beach.roundness == mix.roundness
      and (every mineral: Mineral { beach.share(mineral) == mix.share(mineral) })
      and 200 * (beach.width - mix.width).abs() < min(beach.width, mix.width)
  }

  // The wider average is compared with the narrower, so too coarse costs the same as too fine.
  wider_by = percent((beach.width - mix.width).abs(), min(beach.width, mix.width))
  misplaced = Mineral.all.sum(mineral => (beach.share(mineral) - mix.share(mineral)).abs())
  Score {
    size: points_for(:size, wider_by),
    variety: points_for(:variety, (beach.spread - mix.spread).abs()),
    roundness: points_for(:roundness, (beach.roundness - mix.roundness).abs()),
    // A grain of the wrong ingredient is one too many here and one too few there.
    ingredients: points_for(:ingredients, misplaced.ceil_div(2)),
  }
}

fn points_for(property: Property, gap: Int) -> Points {
  require gap >= 0

  max(0, 100 - 100 * gap / hopeless_gap(property))
}

pub proof fn closer_never_scores_less(property: Property, near: Size, far: Size) {
  claim if near <= far { points_for(property, near) >= points_for(property, far) }
}

pub fn Score.of(self, property: Property) -> Points {
  match property {
    :size => @size
    :variety => @variety
    :roundness => @roundness
    :ingredients => @ingredients
  }
}

// The average is rounded down, so that 100 means that all four are.
pub fn Score.total(self) -> Points { (@size + @variety + @roundness + @ingredients) / 4 }

// In a tie, this is the one whose dial comes first.
pub fn Score.weakest(self) -> Property {
  claim every property: Property { @of(result) <= @of(property) }

  Property.all.min_by(property => @of(property)) else panic("there are four properties")
}
