// Works out whether a few big or bright grains could have misled the eye, and whether the player's
// mix leans their way.
import ./grain { Grain, percent }
import ./recipe { Mineral }
import ./texture { Texture, measure }

pub type Lure = big | bright

// `absent` means that these grains drew little more than their share of attention.
pub type Outcome = absent | followed | resisted | opposed

pub data Finding {
  count: Int,
  // These two are percentages of the beach's sample: of its grains, and of its area or its light.
  share: Int,
  impression: Int,
  // How far the mix leans toward the lure, as a percentage of width or of the blend.
  lean: Int,
  outcome: Outcome,
}

// A smaller lean than this is a notch of a dial, and a smaller pull is hardly seen.
const least_lean = 8
const least_pull = 8

// This is in points of variety, and is about two notches.
const least_variety_gap = 4

// Roughly what percentage of the light each ingredient throws back, as it's painted.
table shine(mineral: Mineral) -> Int {
  :shell => 78
  :coral => 36
  :rock  => 3
}

// The positions of the widest tenth of the grains, or of the shell chips.
pub fn standouts(grains: [Grain], lure: Lure) -> List<Int> {
  everyone = List.filled_by(grains.size, index => index)
  match lure {
    :big => everyone.sorted_by(index => -grains[index].width)[..grains.size.ceil_div(10)]
    :bright => everyone.filter(index => grains[index].mineral == :shell)
  }
}

fn attention(grain: Grain, lure: Lure) -> Int {
  grain.width * grain.width * (if lure == :bright { shine(grain.mineral) } else { 1 })
}

pub fn examine(beach: [Grain], mix: [Grain], lure: Lure) -> Finding {
  require beach.size > 0 and mix.size > 0
  claim if lure == :big { is_verdict_on_big(result, measure(beach), measure(mix)) }

  // Nobody is told that she saw past the big grains when her variety is 4 or more points out.
  claim if lure == :big and result.outcome == :resisted {
    (measure(mix).spread - measure(beach).spread).abs() < 4
  }

  // Too much of any bright ingredient that stood out is always warned of.
  claim if lure == :bright
      and (may_have_fooled(:shell, beach, mix) or may_have_fooled(:coral, beach, mix)) {
    result.outcome == :followed
  }

  chosen = standouts(beach, lure)
  share = percent(chosen.size, beach.size)
  impression = percent(
    chosen.sum(index => attention(beach[index], lure)),
    beach.sum(grain => attention(grain, lure)),
  )
  (seen, made) = (measure(beach), measure(mix))
  lean = lean_of(seen, made, lure)
  var outcome = outcome_of(impression - share, lean)

  // Big grains make sand look more jumbled, as well as coarser.
  if lure == :big and outcome == :resisted and is_variety_out(seen, made) {
    outcome = if made.spread > seen.spread { :followed } else { :opposed }
  }

  Finding { count: chosen.size, share, impression, lean, outcome }
}

pub fn is_variety_out(seen: Texture, made: Texture) -> Bool {
  (made.spread - seen.spread).abs() >= least_variety_gap
}

// Size decides if it's 8% out, to the nearest percent, and otherwise variety does. The limits are
// written out, so that a slip in one of the constants can't change these too.
spec fn is_verdict_on_big(finding: Finding, beach: Texture, mix: Texture) -> Bool {
  is_size_out = 200 * (mix.width - beach.width).abs() >= 15 * beach.width
  is_spread_out = (mix.spread - beach.spread).abs() >= 4
  has_giants = finding.impression - finding.share >= 8
  is_over = if is_size_out { mix.width > beach.width } else { mix.spread > beach.spread }
  match finding.outcome {
    :absent => not has_giants
    :followed => has_giants and (is_size_out or is_spread_out) and is_over
    :opposed => has_giants and (is_size_out or is_spread_out) and not is_over
    :resisted => has_giants and not is_size_out and not is_spread_out
  }
}

spec fn may_have_fooled(mineral: Mineral, beach: [Grain], mix: [Grain]) -> Bool {
  stood_out(mineral, beach) and share_in(mix, mineral) - share_in(beach, mineral) >= 8
}

// Whether it gave at least 8 points more of the light than its share of the grains.
spec fn stood_out(mineral: Mineral, grains: [Grain]) -> Bool {
  its_light = grains.filter(grain => grain.mineral == mineral).sum(light_of)
  nearest_percent(its_light, grains.sum(light_of)) - share_in(grains, mineral) >= 8
}

spec fn light_of(grain: Grain) -> Int { grain.width * grain.width * shine(grain.mineral) }

spec fn share_in(grains: [Grain], mineral: Mineral) -> Int {
  nearest_percent(grains.count(grain => grain.mineral == mineral), grains.size)
}

spec fn nearest_percent(part: Int, whole: Int) -> Int {
  if whole > 0 { (200 * part + whole) / (2 * whole) } else { 0 }
}

fn lean_of(seen: Texture, made: Texture, lure: Lure) -> Int {
  if lure == :bright { return made.shell - seen.shell }

  gap = percent((made.width - seen.width).abs(), seen.width)
  if made.width > seen.width { gap } else { -gap }
}

fn outcome_of(pull: Int, lean: Int) -> Outcome {
  if pull < least_pull { return :absent }
  if lean >= least_lean { return :followed }
  if lean <= -least_lean { :opposed } else { :resisted }
}
