// Practice at a beach that has been sieved. It has a copy of that visit and a generator of its own,
// so nothing here can reach the walk.
import random { Rng }
import ./hint { Hint, hint_for, is_hint_for }
import ./pinch { Pinch, judge, pour }
import ./recipe { Property, Recipe }
import ./scoop { is_scoop_of }
import ./score { Points, Score, is_score_of }
import ./texture { measure }
import ./walk { Visit }

const tries_listed = 6

pub type Practice {
  rng: Rng,
  pub readonly visit: Visit,
  pub readonly dials: Recipe,
  pub readonly mix: Pinch,
  pub readonly is_checked: Bool = false,
  // The scores of the latest tries, oldest first.
  pub readonly tries: List<Points> = [],
}
  claim is_scoop_of(@mix.grains, @dials)
  claim @tries.size <= 6
  // The beach's pinch never changes, and nor does the mix that counted.
  claim every pub method { identical(@visit, old @visit) }
  // Only the dials change the mix, so it's the one on show that's checked, and then adjusted.
  claim every pub method except [set_dials] { @dials == old @dials and identical(@mix, old @mix) }
  claim every pub method except [check] { @tries == old @tries }

// `opening` counts the times that practice has been opened, so that each pours grains of its own.
pub fn Practice.new(take visit: Visit, opening: Int) -> Practice {
  claim identical(result.visit, visit) and identical(result.mix, visit.mix)
  claim result.dials == visit.dials and not result.is_checked and result.tries.is_empty()

  rng = random.stream(visit.mix.grains[0].look, opening)
  Practice { rng, dials: visit.dials, mix: visit.mix, visit }
}

pub fn Practice.set_dials(edit self, dials: Recipe) {
  claim if old @is_checked {
    identical(self, old self)
  } else {
    @dials == dials and not @is_checked
  }

  if @is_checked { return }
  @mix = pour(dials, edit @rng)
  @dials = dials
}

pub fn Practice.check(edit self) {
  claim if old @is_checked {
    identical(self, old self)
  } else {
    @is_checked and @tries == (old @tries)[max(old @tries.size - 5, 0)..] + [@score().total()]
  }

  if @is_checked { return }
  total = @score().total()
  if @tries.size == tries_listed { _ = @tries.remove(0) }
  @tries.push(total)
  @is_checked = true
}

pub fn Practice.adjust(edit self) {
  claim not @is_checked

  @is_checked = false
}

pub fn Practice.score(self) -> Score {
  claim is_score_of(result, measure(@visit.sample.grains), measure(@mix.grains))

  // The beach can be matched in practice too.
  claim if @dials == @visit.beach { result.total() == 100 }

  proof if @dials == @visit.beach {
    scoop.scoops_have_one_texture(@dials, @visit.sample.grains, @mix.grains)
  }

  judge(@visit.sample, @mix)
}

// How many more points this mix has than the one that counted.
pub fn Practice.gain(self, property: Property) -> Int {
  @score().of(property) - @visit.score().of(property)
}

pub fn Practice.hint(self) -> Hint? {
  claim is_hint_for(
    result,
    @visit.beach.blend,
    measure(@visit.sample.grains),
    @dials.blend,
    measure(@mix.grains),
  )

  hint_for(@visit.beach, measure(@visit.sample.grains), @dials, measure(@mix.grains))
}

// The best try at each beach of one walk, by its name, where that beat the score that counted.
pub type Bests { totals: Map<Text, Points> = Map() }

pub fn Bests.new() -> Bests {
  claim every name: Text { result.at(name) is none }

  Bests {}
}

pub fn Bests.at(self, name: Str) -> Points? { @totals.get(name) }

pub fn Bests.record(edit self, practice: Practice) {
  spec total = practice.score().total()
  spec is_best = practice.is_checked
    and total > practice.visit.score().total()
    and total > ((old self).at(practice.visit.name) else 0)
  claim every name: Text {
    @at(name)
      == if is_best and name == practice.visit.name { some(total) } else { (old self).at(name) }
  }

  // No beach's best is lost, or goes down.
  claim every name, best in old @totals { @at(name) is some(now) and now >= best }

  visit = practice.visit
  scored = practice.score().total()
  if practice.is_checked and scored > max(visit.score().total(), @at(visit.name) else 0) {
    @totals[visit.name] = scored
  }
}
