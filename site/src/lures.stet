// Works out whether a few big or bright grains could have misled the eye, and whether the player's
// mix leans their way.
import ./grain { Grain, percent }
import ./recipe { Mineral }
import ./texture { Texture, measure }

pub type Lure = big | bright

// The grains that a note is about.
pub type Suspects = widest_tenth | made_of(Mineral)

// `absent` means that these grains drew little more than their share of attention.
pub type Outcome = absent | followed | resisted | opposed

pub data Finding {
  suspects: Suspects,
  count: Int,
  // These two are percentages of the beach's sample: of its grains, and of its area or its light.
  share: Int,
  impression: Int,
  // How far the mix leans toward the lure, as a percentage of width or of the blend.
  lean: Int,
  outcome: Outcome,
}

// A smaller lean than this is a notch of a dial, and a smaller pull is hardly seen.
const least_lean = 8
const least_pull = 8

// This is in points of variety, and is about two notches.
const least_variety_gap = 4

pub fn examine(beach: [Grain], mix: [Grain], lure: Lure) -> Finding {
  require beach.size > 0 and mix.size > 0
  claim if lure == :big {
    result.suspects == :widest_tenth and is_verdict_on_big(result, measure(beach), measure(mix))
  } else {
    is_verdict_on(if is_about_coral(beach, mix) { :coral } else { :shell }, result, beach, mix)
  }

  // Nobody is told that she saw past the big grains when her variety is 4 or more points out.
  claim if lure == :big and result.outcome == :resisted {
    (measure(mix).spread - measure(beach).spread).abs() < 4
  }

  // Too much of any bright ingredient that stood out is always warned of.
  claim if lure == :bright
      and (may_have_fooled(:shell, beach, mix) or may_have_fooled(:coral, beach, mix)) {
    result.outcome == :followed
  }

  // She's told that no bright grains stood out just when neither shell nor coral did.
  claim if lure == :bright {
    (result.outcome == :absent) == not (stood_out(:shell, beach) or stood_out(:coral, beach))
  }

  match lure {
    :big => examine_big(beach, mix)
    :bright => examine_bright(beach, mix)
  }
}

fn examine_big(beach: [Grain], mix: [Grain]) -> Finding {
  require beach.size > 0 and mix.size > 0

  biggest = standouts(beach, :widest_tenth).map(index => beach[index])
  share = percent(biggest.size, beach.size)
  impression = percent(biggest.sum(area), beach.sum(area))
  (seen, made) = (measure(beach), measure(mix))
  gap = percent((made.width - seen.width).abs(), seen.width)
  lean = if made.width > seen.width { gap } else { -gap }

  // Big grains make sand look more jumbled, as well as coarser, so variety decides if size doesn't.
  outcome = if gap >= least_lean {
    outcome_of(impression - share, lean, least_lean)
  } else {
    outcome_of(impression - share, made.spread - seen.spread, least_variety_gap)
  }

  Finding { suspects: :widest_tenth, count: biggest.size, share, impression, lean, outcome }
}

fn examine_bright(beach: [Grain], mix: [Grain]) -> Finding {
  require beach.size > 0 and mix.size > 0

  (shell, coral) = (examine_mineral(beach, mix, :shell), examine_mineral(beach, mix, :coral))
  has_only_coral = coral.count > 0 and shell.count == 0
  only_coral_fooled = coral.outcome == :followed and shell.outcome != :followed
  only_coral_stood_out = coral.outcome != :absent and shell.outcome == :absent
  if has_only_coral or only_coral_fooled or only_coral_stood_out { coral } else { shell }
}

fn examine_mineral(beach: [Grain], mix: [Grain], mineral: Mineral) -> Finding {
  require beach.size > 0 and mix.size > 0
  claim is_verdict_on(mineral, result, beach, mix)
    and result.count == beach.count(grain => grain.mineral == mineral)

  chosen = standouts(beach, :made_of(mineral)).map(index => beach[index])
  share = percent(chosen.size, beach.size)
  impression = percent(chosen.sum(light), beach.sum(light))
  lean = measure(mix).share(mineral) - measure(beach).share(mineral)
  prove chosen.sum(light) == chosen.sum(light_of)
  prove beach.sum(light) == beach.sum(light_of)
  prove chosen.sum(light_of) == beach.filter(grain => grain.mineral == mineral).sum(light_of)

  outcome = outcome_of(impression - share, lean, least_lean)
  Finding { suspects: :made_of(mineral), count: chosen.size, share, impression, lean, outcome }
}

// `pull` is how much more of the eye the suspects took than their share. `excess` is how far the
// mix went their way, which counts once it's `least_excess` over or under.
fn outcome_of(pull: Int, excess: Int, least_excess: Int) -> Outcome {
  if pull < least_pull { return :absent }
  if excess >= least_excess { return :followed }
  if excess <= -least_excess { :opposed } else { :resisted }
}

pub fn is_variety_out(seen: Texture, made: Texture) -> Bool {
  (made.spread - seen.spread).abs() >= least_variety_gap
}

// The suspects' positions among the grains.
pub fn standouts(grains: [Grain], suspects: Suspects) -> List<Int> {
  claim if suspects is :made_of(mineral) {
    result.map(index => grains[index]) == grains.filter(grain => grain.mineral == mineral)
  }

  :made_of(mineral) = suspects else {
    everyone = List.filled_by(grains.size, index => index)
    return everyone.sorted_by(index => -grains[index].width)[..grains.size.ceil_div(10)]
  }

  var found = List<Int>()
  for index, grain in grains {
    if grain.mineral == mineral { found.push(index) }
  }

  found
}

fn area(grain: Grain) -> Int { grain.width * grain.width }

fn light(grain: Grain) -> Int { area(grain) * shine(grain.mineral) }

// Roughly what percentage of the light each ingredient throws back, as it's painted.
table shine(mineral: Mineral) -> Int {
  :shell => 78
  :coral => 36
  :rock  => 3
}

// The rest of this file never runs. It states the rules again for the claims above, with their
// limits written out, so that a slip in the code or a constant can't change them too. The one thing
// here that it takes from the code is `shine`.

// Size decides if it's 8% out, to the nearest percent, and otherwise variety does.
spec fn is_verdict_on_big(finding: Finding, beach: Texture, mix: Texture) -> Bool {
  is_size_out = 200 * (mix.width - beach.width).abs() >= 15 * beach.width
  is_spread_out = (mix.spread - beach.spread).abs() >= 4
  has_giants = finding.impression - finding.share >= 8
  is_over = if is_size_out { mix.width > beach.width } else { mix.spread > beach.spread }
  match finding.outcome {
    :absent => not has_giants
    :followed => has_giants and (is_size_out or is_spread_out) and is_over
    :opposed => has_giants and (is_size_out or is_spread_out) and not is_over
    :resisted => has_giants and not is_size_out and not is_spread_out
  }
}

spec fn is_about_coral(beach: [Grain], mix: [Grain]) -> Bool {
  (beach.any(grain => grain.mineral == :coral) and beach.all(grain => grain.mineral != :shell))
    or (may_have_fooled(:coral, beach, mix) and not may_have_fooled(:shell, beach, mix))
    or (stood_out(:coral, beach) and not stood_out(:shell, beach))
}

spec fn is_verdict_on(mineral: Mineral, finding: Finding, beach: [Grain], mix: [Grain]) -> Bool {
  excess = share_in(mix, mineral) - share_in(beach, mineral)
  finding.suspects == :made_of(mineral) and match finding.outcome {
    :absent => not stood_out(mineral, beach)
    :followed => stood_out(mineral, beach) and excess >= 8
    :opposed => stood_out(mineral, beach) and excess <= -8
    :resisted => stood_out(mineral, beach) and excess.abs() < 8
  }
}

spec fn may_have_fooled(mineral: Mineral, beach: [Grain], mix: [Grain]) -> Bool {
  stood_out(mineral, beach) and share_in(mix, mineral) - share_in(beach, mineral) >= 8
}

// Whether it gave at least 8 points more of the light than its share of the grains.
spec fn stood_out(mineral: Mineral, grains: [Grain]) -> Bool {
  its_light = grains.filter(grain => grain.mineral == mineral).sum(light_of)
  nearest_percent(its_light, grains.sum(light_of)) - share_in(grains, mineral) >= 8
}

spec fn light_of(grain: Grain) -> Int { grain.width * grain.width * shine(grain.mineral) }

spec fn share_in(grains: [Grain], mineral: Mineral) -> Int {
  nearest_percent(grains.count(grain => grain.mineral == mineral), grains.size)
}

spec fn nearest_percent(part: Int, whole: Int) -> Int {
  if whole > 0 { (200 * part + whole) / (2 * whole) } else { 0 }
}
