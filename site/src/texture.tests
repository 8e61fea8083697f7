test "a sample's texture is the average over its grains, and a giant counts only once" {
  grains = [
    Grain { width: 2000, roundness: 90, mineral: :shell },
    Grain { width: 400, roundness: 10, mineral: :coral },
    Grain { width: 400, roundness: 20, mineral: :coral },
    Grain { width: 400, roundness: 31, mineral: :rock },
    Grain { width: 300, roundness: 2, mineral: :coral },
  ]

  // The widths are 1300, 300, 300, 300 and 400 from their average, which is 520 each, or 74% of it.
  expect measure(grains)
    == Texture { width: 700, spread: 74, roundness: 31, coral: 60, shell: 20, rock: 20 }
}

test "the order of the grains doesn't matter" (first: Grain, rest: List<Grain>) {
  grains = [first] + rest
  expect measure(grains) == measure(grains.reversed())
}
