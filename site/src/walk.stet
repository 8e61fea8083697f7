// A walk is one game: five beaches, each of which is glimpsed, mixed and sieved.
import random { Rng }
import ./coast { is_too_fine, leaps_only_in, varies_most }
import ./grain { rounded }
import ./pinch { Pinch, judge, pour }
import ./recipe { Property, Recipe, middling }
import ./scoop { is_scoop_of }
import ./score { Score, is_score_of }
import ./texture { measure }

pub const beach_count = 5
const looks_per_beach = 2

pub type Stage = arriving | looking | mixing | sieved | home

// A visit keeps the two pinches and not their score, so the score can only come from their grains.
// Their recipes are kept for practice.
pub type Visit {
  pub readonly name: Text,
  pub readonly beach: Recipe,
  pub readonly sample: Pinch,
  pub readonly dials: Recipe,
  pub readonly mix: Pinch,
}
  claim is_scoop_of(@sample.grains, @beach) and is_scoop_of(@mix.grains, @dials)

pub fn Visit.score(self) -> Score {
  claim is_score_of(result, measure(@sample.grains), measure(@mix.grains))

  judge(@sample, @mix)
}

pub type Walk {
  rng: Rng,
  // This counts beaches along the coast, and goes on from one walk to the next.
  milestone: Int,
  pub readonly beach: Recipe,
  pub readonly sample: Pinch,
  pub readonly dials: Recipe,
  pub readonly mix: Pinch,
  pub readonly stage: Stage = :arriving,
  pub readonly looks_left: Int = looks_per_beach,
  pub readonly visits: List<Visit> = [],
}
  claim is_scoop_of(@sample.grains, @beach) and is_scoop_of(@mix.grains, @dials)
  // The limits are written out, so that a slip in one of the constants can't change these too.
  claim 0 <= @looks_left <= 2
  claim match @stage {
    :sieved => 1 <= @visits.size <= 5
    :home => @visits.size == 5
    else => @visits.size < 5
  }
  // A beach can always be looked at, and so it can always be finished.
  claim if @stage == :arriving { @looks_left == 2 }
  // The card on the table is the last one in the log.
  claim if @stage is :sieved | :home {
    identical(@visits[@visits.size - 1].sample, @sample)
      and identical(@visits[@visits.size - 1].mix, @mix)
  }
  // The log grows by one as a beach is sieved. Nothing else changes it, until the next walk.
  claim every pub method {
    if old @stage == :home and @stage != :home {
      @visits.is_empty()
    } else if old @stage == :mixing and @stage == :sieved {
      identical(
        @visits,
        old @visits + [
          Visit { name: @beach_name(), beach: @beach, sample: @sample, dials: @dials, mix: @mix },
        ],
      )
    } else {
      identical(@visits, old @visits)
    }
  }
  claim every pub method { @stage == old @stage or may_follow(old @stage, @stage) }
  // Only moving on leaves a sieved beach, so it can't be mixed again or logged twice.
  claim every pub method except [move_on] {
    if old @stage is :sieved | :home { identical(self, old self) }
  }
  // Until then it's the same pinch, so the one that's scored is the one that was seen.
  claim every pub method except [move_on] {
    @beach == old @beach and identical(@sample, old @sample) and @milestone == old @milestone
  }
  // Only the dials change the player's pinch.
  claim every pub method except [move_on, set_dials] {
    @dials == old @dials and identical(@mix, old @mix)
  }
  // Each look is paid for, and none is given back.
  claim every pub method except [move_on] {
    @looks_left == old @looks_left - Int(@stage == :looking and old @stage != :looking)
  }

spec fn may_follow(stage: Stage, next: Stage) -> Bool {
  match stage {
    :arriving => next == :looking
    :looking => next == :mixing
    :mixing => next is :looking | :sieved
    :sieved => next is :arriving | :home
    :home => next == :arriving
  }
}

pub fn Walk.new(seed: Int) -> Walk {
  claim result.stage == :arriving and result.visits.is_empty() and result.dials == middling

  var rng = random.new(seed)
  beach = coast.first_beach(edit rng)
  sample = pour(beach, edit rng)
  mix = pour(middling, edit rng)
  milestone = rng.below(coast.names.size)
  Walk { rng, milestone, beach, sample, dials: middling, mix }
}

pub fn Walk.beach_name(self, ahead: Int = 0) -> Text {
  coast.names[(@milestone + ahead).floor_mod(coast.names.size)]
}

// Which beach of the walk this is, from 1.
pub fn Walk.beach_number(self) -> Int {
  if @stage is :sieved | :home { @visits.size } else { @visits.size + 1 }
}

pub fn Walk.score(self) -> Score {
  claim is_score_of(result, measure(@sample.grains), measure(@mix.grains))

  // Whatever beach a walk has come to, setting the dials to its recipe scores 100.
  claim if @dials == @beach { result.total() == 100 }

  proof if @dials == @beach {
    scoop.scoops_have_one_texture(@beach, @sample.grains, @mix.grains)
  }

  judge(@sample, @mix)
}

fn Walk.can_mix(self) -> Bool { @stage is :arriving | :mixing }

pub fn Walk.look(edit self) {
  claim if old @stage is :arriving | :mixing and old @looks_left > 0 { @stage == :looking }

  if not @can_mix() or @looks_left == 0 { return }
  @looks_left -= 1
  @stage = :looking
}

pub fn Walk.look_away(edit self) {
  claim if old @stage == :looking { @stage == :mixing } else { identical(self, old self) }

  if @stage == :looking { @stage = :mixing }
}

// Pours a fresh pinch, even if the dials haven't moved.
pub fn Walk.set_dials(edit self, dials: Recipe) {
  claim if old @stage is :arriving | :mixing { @dials == dials } else { identical(self, old self) }
  claim @stage == old @stage

  if not @can_mix() { return }
  @mix = pour(dials, edit @rng)
  @dials = dials
}

pub fn Walk.sieve(edit self) {
  // It's the pinches that were on show that are sieved and logged, and only once.
  claim identical(@sample, old @sample) and identical(@mix, old @mix)
  claim if old @stage == :mixing {
    @stage == :sieved
      and @visits
        == old @visits + [
          Visit { name: @beach_name(), beach: @beach, sample: @sample, dials: @dials, mix: @mix },
        ]
  } else {
    identical(self, old self)
  }

  if @stage != :mixing { return }
  visit = Visit { name: @beach_name(), beach: @beach, sample: @sample, dials: @dials, mix: @mix }
  @visits.push(visit)
  @stage = :sieved
}

// From the start of any beach, there are moves that sieve it with the dials at its recipe.
pub proof fn every_beach_can_be_matched(walk: Walk) {
  claim if walk.stage == :arriving and matched(walk) returns played {
    played.stage == :sieved and played.beach == walk.beach and played.dials == walk.beach
  }
}

// Only the lemma above calls this.
fn matched(take walk: Walk) -> Walk {
  var played = walk
  played.look()
  played.look_away()
  played.set_dials(copy played.beach)
  played.sieve()
  played
}

// Goes on to the next beach, or home after the last, or from home to the start of a new walk.
pub fn Walk.move_on(edit self, keeps_coarse: Bool = false) {
  spec is_leaving =
    old @stage == :home or (old @stage == :sieved and old @visits.size < beach_count)
  claim if is_leaving {
    weakest = (old @score()).weakest()
    @stage == :arriving
      and @dials == middling
      and varies_most(old @beach, @beach, weakest)
      and leaps_only_in(old @beach, @beach, weakest)
  } else if old @stage == :sieved {
    identical(self, Walk { ..old self, stage: :home })
  } else {
    identical(self, old self)
  }

  claim if is_leaving and keeps_coarse { not is_too_fine(old @beach, @beach) }

  match @stage {
    :sieved if @visits.size == beach_count => @stage = :home
    :sieved => @arrive(copy @visits, keeps_coarse)
    :home => @arrive([], keeps_coarse)
    else => return
  }
}

fn Walk.arrive(edit self, take visits: List<Visit>, keeps_coarse: Bool) {
  require visits.size < beach_count

  var rng = @rng
  weakest = @score().weakest()
  var beach = coast.next_beach(@beach, weakest, edit rng)
  if keeps_coarse { beach = coast.kept_coarse(@beach, beach, weakest, edit rng) }
  sample = pour(beach, edit rng)
  mix = pour(middling, edit rng)
  self = Walk { rng, milestone: @milestone + 1, beach, sample, dials: middling, mix, visits }
}

// Keeping coarse changes only the size of a beach that's too fine, and not a grain of any other.
pub proof fn keeping_coarse_changes_no_more(walk: Walk) {
  claim if moved_on(walk, false) returns usual and moved_on(walk, true) returns kept {
    if usual.stage == :arriving and is_too_fine(walk.beach, usual.beach) {
      kept.beach == Recipe { ..usual.beach, size: kept.beach.size }
        and kept.beach_name() == usual.beach_name()
    } else {
      identical(kept, usual)
    }
  }
}

// Only the lemma above calls this.
fn moved_on(take walk: Walk, keeps_coarse: Bool) -> Walk {
  var moved = walk
  moved.move_on(keeps_coarse: keeps_coarse)
  moved
}

// The sum of the beaches' scores so far.
pub fn Walk.total(self) -> Int { @visits.sum(visit => visit.score().total()) }

pub fn Walk.average(self, property: Property) -> Int {
  rounded(@visits.sum(visit => visit.score().of(property)), max(@visits.size, 1))
}
