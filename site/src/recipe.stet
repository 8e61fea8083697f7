// A recipe is one setting of the dials. The beaches are recipes too, so no beach can ask for a
// setting that the dials don't have.

pub const top_notch = 20

pub type Notch = Int where 0 <= it <= top_notch

pub table Property | label: Str {
  size             | "Grain size"
  variety          | "Variety"
  roundness        | "Roundness"
  ingredients      | "Ingredients"
}

pub table Mineral | label: Str {
  coral           | "Coral"
  shell           | "Shell"
  rock            | "Rock"
}

// The ingredients share one dial's notches, and rock has those that the other two leave.
pub data Blend { coral: Notch, shell: Notch } where coral + shell <= top_notch

pub fn Blend.share(self, mineral: Mineral) -> Notch {
  match mineral {
    :coral => @coral
    :shell => @shell
    :rock => top_notch - @coral - @shell
  }
}

// How many notches have to change ingredient to turn one blend into the other.
pub fn Blend.distance(self, other: Blend) -> Int {
  claim result == Mineral.all.sum(mineral => max(other.share(mineral) - @share(mineral), 0))

  coral = other.coral - @coral
  shell = other.shell - @shell
  (coral.abs() + shell.abs() + (coral + shell).abs()) / 2
}

pub data Recipe { size: Notch, variety: Notch, roundness: Notch, blend: Blend }

// The dials go back to this for each beach.
pub const middling = Recipe {
  size: 10,
  variety: 10,
  roundness: 10,
  blend: Blend { coral: 7, shell: 6 },
}

// How many notches apart two recipes are in one property.
pub fn Recipe.distance(self, other: Recipe, property: Property) -> Int {
  match property {
    :size => (@size - other.size).abs()
    :variety => (@variety - other.variety).abs()
    :roundness => (@roundness - other.roundness).abs()
    :ingredients => @blend.distance(other.blend)
  }
}
