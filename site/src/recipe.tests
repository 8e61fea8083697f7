test "a blend's shares fill the dial" (blend: Blend) {
  expect Mineral.all.sum(mineral => blend.share(mineral)) == 20
}

test "two blends are as far apart as the notches that change ingredient" {
  blend = Blend { coral: 10, shell: 4 }
  expect blend.distance(blend) == 0
  expect blend.distance(Blend { coral: 7, shell: 7 }) == 3
  expect blend.distance(Blend { coral: 12, shell: 7 }) == 5
  expect Blend { coral: 20, shell: 0 }.distance(Blend { coral: 0, shell: 0 }) == 20
}

test "each property's distance comes from its own dial" {
  other = Recipe { size: 9, variety: 12, roundness: 7, blend: Blend { coral: 7, shell: 2 } }
  expect Property.all.map(property => middling.distance(other, property)) == [1, 2, 3, 4]
}
