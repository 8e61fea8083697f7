// Turns a recipe into grains. A scoop is a fair sample: its widths, roundnesses and ingredients are
// dealt out evenly and not drawn by lot, so luck can't put a beach beyond the dials' reach. Chance
// decides which grain is made of what, and how each one looks.
import random { Rng }
import ./grain { Grain, Roundness, Width, field_radius, rounded }
import ./recipe { Blend, Mineral, Recipe, top_notch }
import ./texture { measure }

const finest_width = 460.0
const coarsest_width = 1200.0

// The share of the field that's taken by the circles drawn round the grains.
const coverage = 0.76

// The grains come widest first.
pub fn scoop(recipe: Recipe, edit rng: Rng) -> List<Grain> {
  claim is_scoop_of(result, recipe)

  count = grain_count(recipe)
  var minerals = dealt(recipe.blend, count)
  rng.shuffle(edit minerals)

  var grains = List<Grain>()
  for rank, mineral in minerals {
    width = width_at(recipe, rank)
    roundness = roundness_at(recipe, rank)
    grains.push(Grain { width, roundness, mineral, look: u32.wrap(rng.next()) })
  }

  prove every mineral: Mineral {
    grains.count(grain => grain.mineral == mineral) == minerals.count(it => it == mineral)
  }

  grains
}

// All that every scoop of one recipe has in common.
pub spec fn is_scoop_of(grains: [Grain], recipe: Recipe) -> Bool {
  grains.size == grain_count(recipe)
    and (every rank, grain in grains {
      grain.width == width_at(recipe, rank) and grain.roundness == roundness_at(recipe, rank)
    })
    and every mineral: Mineral {
      grains.count(grain => grain.mineral == mineral)
        == quota(recipe.blend, mineral, grain_count(recipe))
    }
}

// Each notch makes the average grain about 5% wider, which the eye takes for equal steps.
fn average_width(recipe: Recipe) -> F64 {
  finest_width * (coarsest_width / finest_width).pow(F64(recipe.size) / F64(top_notch))
}

// The share of the average width that's dealt out unevenly.
fn unevenness(recipe: Recipe) -> F64 { 0.1 + 0.62 * F64(recipe.variety) / F64(top_notch) }

// Crushed grains follow a Weibull curve, which has many small ones and a few giants. These are its
// shape, and that shape's mean and its variance once the mean is scaled to 1.
const curve_shape = 1.2
const curve_mean = 0.9407
const curve_variance = 0.7

// There are as many grains as fill the field.
fn grain_count(recipe: Recipe) -> Int {
  mean_square = average_width(recipe).powi(2) * (1.0 + curve_variance * unevenness(recipe).powi(2))
  (coverage * F64(2 * field_radius).powi(2) / mean_square).to_int_clamped(1, 1000)
}

fn width_at(recipe: Recipe, rank: Int) -> Width {
  share_wider = (F64(rank) + 0.5) / F64(grain_count(recipe))
  curve = (-share_wider.ln()).pow(1.0 / curve_shape) / curve_mean
  width = average_width(recipe) * (1.0 + unevenness(recipe) * (curve - 1.0))
  width.round().to_int_clamped(120, field_radius)
}

// Grains are scattered up to 10 either side of the dial's roundness, whatever their width.
fn roundness_at(recipe: Recipe, rank: Int) -> Roundness {
  4 * recipe.roundness + (10 + 13 * rank).floor_mod(21)
}

fn dealt(blend: Blend, count: Size) -> List<Mineral> {
  claim result.size == count
  claim every mineral: Mineral {
    result.count(it => it == mineral) == quota(blend, mineral, count)
  }

  List.filled(quota(blend, :coral, count), Mineral.coral)
    + List.filled(quota(blend, :shell, count), Mineral.shell)
    + List.filled(quota(blend, :rock, count), Mineral.rock)
}

// It's the running totals that are rounded, so that the three quotas add up to the count.
fn quota(blend: Blend, mineral: Mineral, count: Int) -> Int {
  coral = rounded(count * blend.coral, top_notch)
  coral_and_shell = rounded(count * (blend.coral + blend.shell), top_notch)
  match mineral {
    :coral => coral
    :shell => coral_and_shell - coral
    :rock => count - coral_and_shell
  }
}

// This is what puts every beach within reach: the dials that made it make its texture again.
pub proof fn scoops_have_one_texture(recipe: Recipe, first: [Grain], second: [Grain]) {
  require is_scoop_of(first, recipe) and is_scoop_of(second, recipe)
  claim measure(first) == measure(second)

  prove first.map(grain => Int(grain.width)) == second.map(grain => Int(grain.width))
  prove first.map(grain => Int(grain.roundness)) == second.map(grain => Int(grain.roundness))
  prove first.sum(grain => grain.roundness) == second.sum(grain => grain.roundness)
}
