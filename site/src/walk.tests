fn glimpsed(seed: Int) -> Walk {
  var walk = Walk(seed)
  walk.look()
  walk.look_away()
  walk
}

// Plays one beach with the dials that `adjust` makes from the beach's own.
fn Walk.play(edit self, adjust: fn(Recipe) -> Recipe) {
  @look()
  @look_away()
  @set_dials(adjust(copy @beach))
  @sieve()
}

test "a beach can't be sieved unseen, or while it's on show" {
  var walk = Walk(1)
  walk.sieve()
  expect walk.stage == :arriving
  walk.look()
  walk.sieve()
  walk.set_dials(walk.beach)
  expect walk.stage == :looking and walk.dials == middling and walk.visits.is_empty()
}

test "a beach can be looked at twice, and it's the same pinch both times" {
  var walk = glimpsed(1)
  seen = walk.sample
  walk.look()
  expect walk.stage == :looking and walk.sample == seen
  walk.look_away()
  walk.look()
  expect walk.stage == :mixing
}

test "sieving twice scores once, and the dials are then locked" {
  var walk = glimpsed(1)
  walk.sieve()
  total = walk.total()
  walk.set_dials(walk.beach)
  walk.sieve()
  expect walk.visits.size == 1 and walk.total() == total and total < 100
}

test "the next beach leaps in the one property that was missed" {
  missed = each(Property.size, Property.variety, Property.roundness, Property.ingredients)
  var walk = Walk(each(0..5))
  last = walk.beach
  walk.play(beach => match missed {
    :size => Recipe { ..beach, size: middling.size }
    :variety => Recipe { ..beach, variety: middling.variety }
    :roundness => Recipe { ..beach, roundness: middling.roundness }
    :ingredients => Recipe { ..beach, blend: middling.blend }
  })

  walk.move_on()
  expect Property.all.max_by(property => last.distance(walk.beach, property)) == missed
  expect walk.dials == middling and walk.looks_left == 2 and walk.beach_number() == 2
}

test "five perfect beaches make 500, and the next walk starts from nothing" {
  var walk = Walk(each(0..3))
  for number in 1..=5 {
    expect walk.beach_number() == number
    walk.play(beach => beach)
    walk.move_on()
  }

  expect walk.stage == :home and walk.total() == 500 and walk.average(:variety) == 100
  expect Set.of(walk.visits.map(visit => visit.name)).size == 5
  walk.move_on()
  expect walk.stage == :arriving and walk.beach_number() == 1 and walk.total() == 0
}

// Boils down a beach's name, and every grain of both pinches and its place, to one number.
fn Walk.fingerprint(self) -> Int {
  var numbers = @beach_name().bytes.map(byte => Int(byte))
  for pinch in [@sample, @mix] {
    for i, grain in pinch.grains {
      numbers.extend([grain.width, grain.roundness, Int(grain.mineral), Int(grain.look)])
      numbers.extend([pinch.spots[i].x, pinch.spots[i].y])
    }
  }

  var print = 0
  for number in numbers { print = (31 * print + number).floor_mod(1_000_003) }

  print
}

// The fingerprints of each beach of two walks, added up.
fn two_walks(seed: Int) -> Int {
  var walk = Walk(seed), sum = 0
  for number in 1..=10 {
    sum += walk.fingerprint()
    walk.play(_ => middling)
    walk.move_on()
    if number == 5 { walk.move_on() }
  }

  sum
}

// Each seed comes to a fine beach, which has to stay fine while the switch for coarser sand is off.
test "a seed's walks keep their grains" {
  expect [7, 14, 21, 23, 43].map(two_walks) == [6697192, 3918818, 4716360, 6225217, 5005578]
}

test "keeping coarse changes the size of a beach that's too fine, and nothing of any other" {
  set_time_limit(120s)
  var walk = Walk(each(14, 21, 23, 43)), changed = 0
  for number in 1..=10 {
    walk.play(_ => middling)
    if number % 5 == 0 { walk.move_on(keeps_coarse: true) }
    last = walk.beach.size
    var plain = copy walk
    plain.move_on()
    walk.move_on(keeps_coarse: true)
    if plain.beach.size >= 7 or plain.beach.size > last {
      expect walk.fingerprint() == plain.fingerprint()
    } else {
      expect walk.beach.size >= 7 or walk.beach.size > last
      expect Recipe { ..walk.beach, size: plain.beach.size } == plain.beach
      expect walk.beach_name() == plain.beach_name()
      changed += 1
    }
  }

  expect 0 < changed < 10
}
