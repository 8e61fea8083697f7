import random
import ./pinch { pour }
import ./recipe { Blend, Recipe, middling }

fn expect_in_full_view(pinch: Pinch, piles: Piles) {
  expect piles.poses.size == pinch.grains.size
  for place, column in sort_into_columns(pinch.grains, piles.sieve) {
    tube = layout.tube(place, piles.sieve.column_count())
    for index in column.members {
      pose = piles.poses[index]
      radius = pose.width / 2.0 - 0.001
      expect tube.left <= pose.x - radius and pose.x + radius <= tube.left + tube.width
      expect tube_top <= pose.y - radius and pose.y + radius <= tube_floor
    }
  }

  for i, a in piles.poses {
    expect piles.poses[..i].all(
      b => (a.x - b.x).hypot(a.y - b.y) > (a.width + b.width) / 2.0 - 0.001
    )
  }
}

fn expect_both_in_full_view(first: Recipe, second: Recipe, sieve: Sieve, weighing: Weighing) {
  var rng = random.new(2)
  (beach, mix) = (pour(first, edit rng), pour(second, edit rng))
  (left, right) = pile_both(beach, mix, sieve, weighing)
  expect_in_full_view(beach, left)
  expect_in_full_view(mix, right)
}

test "every grain rests in its own column's tube, and none hides another" (
  first: Recipe,
  second: Recipe,
  sieve: Sieve,
  weighing: Weighing,
) {
  set_time_limit(120s)
  expect_both_in_full_view(first, second, sieve, weighing)
}

test "a part-filled top row stays inside its tube" {
  expect_both_in_full_view(
    Recipe { size: 0, variety: 0, roundness: 0, blend: Blend { coral: 1, shell: 8 } },
    Recipe { size: 1, variety: 3, roundness: 0, blend: Blend { coral: 8, shell: 1 } },
    :mineral,
    :count,
  )
}

test "the extremes fit, even with every grain in one tube" {
  expect_both_in_full_view(
    Recipe { size: each(0, 20), variety: 0, roundness: 0, blend: Blend { coral: 0, shell: 0 } },
    Recipe { ..middling, size: each(0, 20), variety: each(0, 20) },
    each(Sieve.width, Sieve.roundness, Sieve.mineral),
    each(Weighing.bulk, Weighing.count),
  )
}

test "by count, equal shares stand equally high, however many grains each sample has" {
  var rng = random.new(2)
  beach = pour(Recipe { ..middling, size: 0, blend: Blend { coral: 10, shell: 5 } }, edit rng)
  mix = pour(Recipe { ..middling, size: 12, blend: Blend { coral: 5, shell: 0 } }, edit rng)
  (left, right) = pile_both(beach, mix, :mineral, :count)

  // The tallest column has three quarters of its sample, and is 420 high.
  for i, expected in [280.0, 140.0, 140.0, 140.0, 0.0, 420.0] {
    expect (left.levels + right.levels)[i].is_near(expected, 3.0)
  }
}

test "by bulk, a column's level is the top of its pile" {
  var rng = random.new(2)
  pinch = pour(Recipe { ..middling, blend: Blend { coral: 15, shell: 0 } }, edit rng)
  piles = pile_both(pinch, pinch, :mineral, :bulk).0
  expect piles.levels.size == 3 and piles.levels[1] == 0.0
  for place, column in sort_into_columns(pinch.grains, :mineral) {
    tops = column.members.map(i => piles.poses[i].y - piles.poses[i].width / 2.0)
    expect piles.levels[place].is_near(tube_floor - (tops.min() else tube_floor), 0.001)
  }
}

test "by bulk, both samples' grains are shrunk by the same amount" {
  var rng = random.new(2)
  beach = pour(Recipe { ..middling, size: 20, variety: 20 }, edit rng)
  mix = pour(middling, edit rng)
  (left, right) = pile_both(beach, mix, :width, :bulk)
  scale = left.poses[0].width / F64(beach.grains[0].width)
  for i, grain in mix.grains {
    expect right.poses[i].width.is_near(scale * F64(grain.width), 0.001)
  }
}
