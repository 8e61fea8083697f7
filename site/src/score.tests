const beach = Texture { width: 800, spread: 30, roundness: 50, coral: 50, shell: 30, rock: 20 }

test "each property loses points in proportion to its own gap" {
  mix = Texture { width: 880, spread: 21, roundness: 59, coral: 40, shell: 22, rock: 38 }
  score = compare(beach, mix)
  expect score == Score { size: 80, variety: 50, roundness: 75, ingredients: 60 }
  expect score.total() == 66 and score.weakest() == :variety
  expect compare(mix, beach) == score
}

test "a hopeless mix scores nothing, and never less" {
  mix = Texture { width: 300, spread: 5, roundness: 100, coral: 0, shell: 0, rock: 100 }
  expect compare(beach, mix).total() == 0
}

test "a tie for the weakest goes to the first dial" {
  expect Score { size: 90, variety: 90, roundness: 40, ingredients: 40 }.weakest() == :roundness
  expect compare(beach, beach).weakest() == :size
}
