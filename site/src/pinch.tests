import random
import ./recipe { middling }

const pebble = Grain { width: 1000, roundness: 50, mineral: :rock }

fn fits(spots: [Spot]) -> Bool { Pinch.of(List.filled(spots.size, pebble), spots) is not none }

test "grains may touch, but not overlap" {
  expect fits([Spot { x: 0, y: 0 }, Spot { x: 600, y: 800 }])
  expect not fits([Spot { x: 0, y: 0 }, Spot { x: 3000, y: 0 }, Spot { x: 600, y: 799 }])
}

test "a grain may touch the rim, but not cross it" {
  expect fits([Spot { x: -3300, y: 4400 }])
  expect not fits([Spot { x: -3300, y: 4401 }])
}

test "a pinch has at least one grain" { expect not fits([]) }

// Only these two dials affect the grains' widths. Pouring has twenty tries, so it has plenty in
// hand.
test "every size and variety settles at the first try" {
  set_time_limit(120s)
  size = each(0..=20)
  var rng = random.new(size)
  for variety in 0..=20 {
    grains = scoop.scoop(Recipe { ..middling, size, variety }, edit rng)
    expect Pinch.of(grains, packing.arrange(grains, edit rng)) is not none
  }
}

test "a fresh pinch of the same recipe lies differently, and scores 100" (recipe: Recipe) {
  var rng = random.new(3)
  beach = pour(recipe, edit rng)
  mix = pour(recipe, edit rng)
  expect beach.spots != mix.spots
  expect judge(beach, mix).total() == 100
}

test "the score follows the grains that are there, and not the recipe" {
  var rng = random.new(3)
  beach = pour(middling, edit rng)
  ten_widest = Pinch.of(beach.grains[..10], beach.spots[..10]) else panic("they fitted before")
  expect judge(beach, ten_widest).of(:size) == 0
}
