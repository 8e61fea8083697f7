import random
import ./recipe { middling }
import ./scoop { scoop }
import ./texture { measure }

// A recipe, and the texture that every scoop of it has.
data Sand { recipe: Recipe, texture: Texture }

fn Sand.new(recipe: Recipe) -> Sand {
  var rng = random.new(0)
  Sand { recipe, texture: measure(scoop(recipe, edit rng)) }
}

fn hint_between(beach: Sand, mix: Sand) -> Hint? {
  hint_for(beach.recipe, beach.texture, mix.recipe, mix.texture)
}

fn turned(dials: Recipe, hint: Hint) -> Recipe {
  match hint {
    :coarser => Recipe { ..dials, size: dials.size + 1 }
    :finer => Recipe { ..dials, size: dials.size - 1 }
    :more_jumbled => Recipe { ..dials, variety: dials.variety + 1 }
    :more_alike => Recipe { ..dials, variety: dials.variety - 1 }
    :smoother => Recipe { ..dials, roundness: dials.roundness + 1 }
    :more_jagged => Recipe { ..dials, roundness: dials.roundness - 1 }
    :trade(more, less) => {
      coral = dials.blend.coral + Int(more == :coral) - Int(less == :coral)
      shell = dials.blend.shell + Int(more == :shell) - Int(less == :shell)
      Recipe { ..dials, blend: Blend { coral, shell } }
    }
  }
}

fn notches_between(a: Recipe, b: Recipe) -> Int {
  Property.all.sum(property => a.distance(b, property))
}

fn expect_hint_leads_nearer(beach: Sand, mix: Sand) {
  next = hint_between(beach, mix).map(hint => turned(mix.recipe, hint)) else mix.recipe
  expect notches_between(next, beach.recipe)
    == max(notches_between(mix.recipe, beach.recipe) - 1, 0)
}

test "following the hints reaches any beach without a wasted notch" (beach: Recipe, start: Recipe) {
  var dials = start, turns = 0
  while hint_between(Sand(beach), Sand(dials)) is some(hint) {
    dials = turned(dials, hint)
    turns += 1
    expect turns <= notches_between(start, beach)
  }

  expect dials == beach
}

// The next three tests cover every beach and try between them. Widths go by size and variety alone,
// and a miss in roundness or ingredients can only take the hint away from those two.

fn every_size_and_variety(base: Recipe) -> List<Sand> {
  List.filled_by(21 * 21, i => Sand(Recipe { ..base, size: i / 21, variety: i % 21 }))
}

test "a hint on size or variety leads nearer, from every setting of the two to every other" {
  set_time_limit(120s)
  sands = every_size_and_variety(Recipe { ..middling, blend: Blend { coral: 0, shell: 0 } })
  for beach in sands {
    for mix in sands { expect_hint_leads_nearer(beach, mix) }
  }
}

test "a hint on roundness leads nearer, since no other dial changes that measure" {
  set_time_limit(120s)
  sands = List.filled_by(21, roundness => Sand(Recipe { ..middling, roundness }))
  for beach in sands {
    for mix in sands { expect_hint_leads_nearer(beach, mix) }

    expect every_size_and_variety(beach.recipe)
      .all(sand => sand.texture.roundness == beach.texture.roundness)
  }
}

// It's proved that a hint on ingredients leads nearer if there's any nearer to get.
test "the beach's own blend never draws a hint on ingredients, however its shares are rounded" {
  set_time_limit(120s)
  coral = each(0..=20)
  for shell in 0..=20 - coral {
    sands = every_size_and_variety(Recipe { ..middling, blend: Blend { coral, shell } })
    for beach in sands {
      for mix in sands { expect hint_between(beach, mix) is not some(:trade(_, _)) }
    }
  }
}

test "a tie between ingredients goes to coral, then shell" {
  (coral, shell, words) = each(
    (9, 8, "Try more rock and less coral"),
    (5, 4, "Try more coral and less rock"),
    (3, 8, "Try more coral and less shell"),
    (11, 4, "Try more shell and less coral"),
  )
  beach = Sand {
    recipe: middling,
    texture: Texture { ..Sand(middling).texture, coral: 35, shell: 30, rock: 35 },
  }

  mix = Sand {
    recipe: Recipe { ..middling, blend: Blend { coral, shell } },
    texture: Texture {
      ..beach.texture,
      coral: 5 * coral,
      shell: 5 * shell,
      rock: 100 - 5 * (coral + shell),
    },
  }

  expect hint_between(beach, mix)?.words() == words
}

test "an ingredient whose dial is right is passed over, though rounding ties it with the wrong one" {
  finer = Sand(Recipe { ..middling, size: 19, variety: 17, blend: Blend { coral: 8, shell: 2 } })
  coarser = Sand(Recipe { ..finer.recipe, size: 20, blend: Blend { coral: 9, shell: 2 } })
  expect Mineral.all.map(it => finer.texture.share(it) - coarser.texture.share(it)) == [-6, 3, 3]
  expect hint_between(finer, coarser)?.words() == "Try more rock and less coral"
  expect hint_between(coarser, finer)?.words() == "Try more coral and less rock"
}
