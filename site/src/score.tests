const beach = Texture { width: 800, spread: 30, roundness: 50, coral: 50, shell: 30, rock: 20 }

test "each property loses points in proportion to its own gap" {
  mix = Texture { width: 880, spread: 21, roundness: 59, coral: 40, shell: 22, rock: 38 }
  score = compare(beach, mix)
  expect Property.all.map(property => score.of(property)) == [80, 50, 75, 60]
  expect score.total() == 66 and score.weakest() == :variety
  expect compare(mix, beach) == score
}

test "a hopeless mix scores nothing, and never less" {
  mix = Texture { width: 300, spread: 5, roundness: 100, coral: 0, shell: 0, rock: 100 }
  expect compare(beach, mix).total() == 0
}

test "of two properties that scored nothing, the weaker is the one that was further out" {
  score = compare(beach, Texture { ..beach, width: 1300, spread: 58 })
  expect score.of(:size) == 0 and score.of(:variety) == 0 and score.weakest() == :variety
}

test "a tie for the weakest goes to the first dial" {
  expect Score { size: 10, variety: 10, roundness: 60, ingredients: 60 }.weakest() == :roundness
  expect compare(beach, beach).weakest() == :size
}
