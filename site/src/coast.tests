import random
import ./scoop { scoop }
import ./score { compare }
import ./texture { measure }

test "the weakest property leaps, and the rest drift" (last: Recipe, weakest: Property, seed: u32) {
  var rng = random.new(seed)
  next = next_beach(last, weakest, edit rng)
  for property in Property.all {
    distance = last.distance(next, property)
    expect if property == weakest { 7 <= distance } else { 1 <= distance <= 4 }
  }
}

test "it's the weakest that differs most in the grains too, and not only on the dials" (
  last: Recipe,
  weakest: Property,
  seed: u32,
) {
  var rng = random.new(seed)
  next = next_beach(last, weakest, edit rng)
  before = measure(scoop(last, edit rng))
  expect compare(before, measure(scoop(next, edit rng))).weakest() == weakest
}

test "that's so of a beach that's kept coarse too" (last: Recipe, weakest: Property, seed: u32) {
  var rng = random.new(seed)
  next =
    kept_coarse(last, Recipe { ..next_beach(last, weakest, edit rng), size: 0 }, weakest, edit rng)
  before = measure(scoop(last, edit rng))
  expect compare(before, measure(scoop(next, edit rng))).weakest() == weakest
}

test "keeping coarse comes to every size that the forecast allows and isn't too fine, and no other" {
  (size, weakest) = (each(0..=20), each(Property.size, Property.variety))
  last = Recipe { ..middling, size }
  var rng = random.new(1), landings = Set<Int>()
  for _ in 0..300 {
    next = next_beach(last, weakest, edit rng)
    landings.add(kept_coarse(last, next, weakest, edit rng).size)
  }

  for notch in 0..=20 {
    gap = (notch - size).abs()
    is_forecast = if weakest == :size { gap >= 7 } else { 1 <= gap <= 4 }
    expect landings.has(notch) == (is_forecast and (notch >= 7 or notch > size))
  }
}

test "the first beach is never matched by leaving a dial alone" (seed: u32) {
  var rng = random.new(seed)
  beach = first_beach(edit rng)
  expect Property.all.all(property => middling.distance(beach, property) >= 2)
}

test "a long coast visits both ends of every dial, and beaches rich in each ingredient" {
  var rng = random.new(1), beaches: List<Recipe> = [middling]
  for i in 0..400 {
    beaches.push(next_beach(beaches[i], Property.all[i % 4], edit rng))
  }

  for end in [0, 20] {
    expect beaches.any(beach => beach.size == end)
    expect beaches.any(beach => beach.variety == end)
    expect beaches.any(beach => beach.roundness == end)
  }

  for mineral in Mineral.all {
    expect beaches.any(beach => beach.blend.share(mineral) >= 15)
  }
}

test "a leap from one end of a dial lands anywhere from seven notches to the far end" {
  var rng = random.new(1), landings = List<Int>()
  for _ in 0..300 {
    size = next_beach(Recipe { ..middling, size: 0 }, :size, edit rng).size
    if not landings.has(size) { landings.push(size) }
  }

  expect landings.sorted() == List.filled_by(14, i => 7 + i)
}
