// A walk is one game: five beaches, each of which is glimpsed, mixed and sieved.
import random { Rng }
import ./coast { varies_most }
import ./grain { rounded }
import ./pinch { Pinch, judge, pour }
import ./recipe { Property, Recipe, middling }
import ./scoop { is_scoop_of }
import ./score { Score, is_score_of }
import ./texture { measure }

pub const beach_count = 5
const looks_per_beach = 2

pub type Stage = arriving | looking | mixing | sieved | home

// A visit keeps the two pinches and not their score, so the score can only come from their grains.
pub data Visit { name: Text, sample: Pinch, mix: Pinch }

pub fn Visit.score(self) -> Score {
  claim is_score_of(result, measure(@sample.grains), measure(@mix.grains))

  judge(@sample, @mix)
}

pub type Walk {
  rng: Rng,
  // This counts beaches along the coast, and goes on from one walk to the next.
  milestone: Int,
  pub readonly beach: Recipe,
  pub readonly sample: Pinch,
  pub readonly dials: Recipe,
  pub readonly mix: Pinch,
  pub readonly stage: Stage = :arriving,
  pub readonly looks_left: Int = looks_per_beach,
  pub readonly visits: List<Visit> = [],
}
  claim is_scoop_of(@sample.grains, @beach) and is_scoop_of(@mix.grains, @dials)
  claim 0 <= @looks_left <= looks_per_beach
  claim match @stage {
    :sieved => 1 <= @visits.size <= beach_count
    :home => @visits.size == beach_count
    else => @visits.size < beach_count
  }

pub fn Walk.new(seed: Int) -> Walk {
  var rng = random.new(seed)
  beach = coast.first_beach(edit rng)
  sample = pour(beach, edit rng)
  mix = pour(middling, edit rng)
  milestone = rng.below(coast.names.size)
  Walk { rng, milestone, beach, sample, dials: middling, mix }
}

pub fn Walk.beach_name(self, ahead: Int = 0) -> Text {
  coast.names[(@milestone + ahead).floor_mod(coast.names.size)]
}

// Which beach of the walk this is, from 1.
pub fn Walk.beach_number(self) -> Int {
  if @stage is :sieved | :home { @visits.size } else { @visits.size + 1 }
}

pub fn Walk.score(self) -> Score {
  claim is_score_of(result, measure(@sample.grains), measure(@mix.grains))

  // Whatever beach a walk has come to, setting the dials to its recipe scores 100.
  claim if @dials == @beach { result.total() == 100 }

  proof if @dials == @beach {
    scoop.scoops_have_one_texture(@beach, @sample.grains, @mix.grains)
  }

  judge(@sample, @mix)
}

pub fn Walk.can_mix(self) -> Bool { @stage is :arriving | :mixing }

pub fn Walk.look(edit self) {
  if not @can_mix() or @looks_left == 0 { return }
  @looks_left -= 1
  @stage = :looking
}

pub fn Walk.look_away(edit self) {
  if @stage == :looking { @stage = :mixing }
}

// Pours a fresh pinch, even if the dials haven't moved.
pub fn Walk.set_dials(edit self, dials: Recipe) {
  claim if old @can_mix() { @dials == dials } else { identical(self, old self) }
  claim @beach == old @beach and identical(@sample, old @sample)

  if not @can_mix() { return }
  @mix = pour(dials, edit @rng)
  @dials = dials
}

pub fn Walk.sieve(edit self) {
  // It's the pinches that were on show that are sieved and logged, and only once.
  claim identical(@sample, old @sample) and identical(@mix, old @mix)
  claim if old @stage == :mixing {
    @stage == :sieved
      and @visits == old @visits + [Visit { name: @beach_name(), sample: @sample, mix: @mix }]
  } else {
    identical(self, old self)
  }

  if @stage != :mixing { return }
  visit = Visit { name: @beach_name(), sample: @sample, mix: @mix }
  @visits.push(visit)
  @stage = :sieved
}

// Goes on to the next beach, or home after the last, or from home to the start of a new walk.
pub fn Walk.move_on(edit self) {
  spec is_leaving =
    old @stage == :home or (old @stage == :sieved and old @visits.size < beach_count)
  claim if is_leaving {
    @stage == :arriving and varies_most(old @beach, @beach, (old @score()).weakest())
  } else {
    @beach == old @beach
  }

  match @stage {
    :sieved if @visits.size == beach_count => @stage = :home
    :sieved => @arrive(copy @visits)
    :home => @arrive([])
    else => return
  }
}

fn Walk.arrive(edit self, take visits: List<Visit>) {
  require visits.size < beach_count

  var rng = @rng
  beach = coast.next_beach(@beach, @score().weakest(), edit rng)
  sample = pour(beach, edit rng)
  mix = pour(middling, edit rng)
  self = Walk { rng, milestone: @milestone + 1, beach, sample, dials: middling, mix, visits }
}

// The sum of the beaches' scores so far.
pub fn Walk.total(self) -> Int { @visits.sum(visit => visit.score().total()) }

pub fn Walk.average(self, property: Property) -> Int {
  rounded(@visits.sum(visit => visit.score().of(property)), max(@visits.size, 1))
}
