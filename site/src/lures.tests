import ./grain { Width }

fn grains_of(count: Size, width: Width, mineral: Mineral) -> List<Grain> {
  List.filled(count, Grain { width, roundness: 50, mineral })
}

// Nine specks of rock and one big shell chip, whose average width is 500.
fn beach() -> List<Grain> {
  grains_of(4, 400, :rock) + grains_of(1, 1400, :shell) + grains_of(5, 400, :rock)
}

test "one grain in ten can be most of what's seen" {
  // The chip's area is 196 to the specks' 144, and its light 15,288 to their 432.
  expect standouts(beach(), :widest_tenth) == [4] and standouts(beach(), :made_of(:shell)) == [4]
  expect examine(beach(), beach(), :big) == Finding {
    suspects: :widest_tenth,
    count: 1,
    share: 10,
    impression: 58,
    lean: 0,
    outcome: :resisted,
  }

  expect examine(beach(), beach(), :bright).impression == 97
}

// Two grains with this average width and variety. The beach's is ±36%.
fn pair_of(width: Int, spread: Int) -> List<Grain> {
  gap = width * spread / 100
  grains_of(1, Width(width + gap), :rock) + grains_of(1, Width(width - gap), :rock)
}

test "big grains are blamed for a mix that's too coarse" {
  outcomes = [540, 535, 465, 460].map(width => examine(beach(), pair_of(width, 36), :big).outcome)
  expect outcomes == [:followed, :resisted, :resisted, :opposed]
}

test "big grains are blamed for a mix that's too jumbled, unless its size is out" {
  outcomes = [40, 39, 33, 32].map(spread => examine(beach(), pair_of(500, spread), :big).outcome)
  expect outcomes == [:followed, :resisted, :resisted, :opposed]
  expect examine(beach(), pair_of(540, 0), :big).outcome == :followed
  expect examine(beach(), pair_of(460, 60), :big).outcome == :opposed
}

test "shell chips are blamed only for a mix with too much shell" {
  outcomes = [4, 3, 1, 0].map(chips => {
    mix = grains_of(chips, 500, :shell) + grains_of(20 - chips, 500, :coral)
    examine(beach(), mix, :bright).outcome
  })

  expect outcomes == [:followed, :resisted, :resisted, :opposed]
}

test "coral is judged as shell is" {
  reef = grains_of(10, 500, :coral) + grains_of(90, 500, :rock)
  findings = [18, 17, 3, 2].map(corals => {
    examine(reef, grains_of(corals, 500, :coral) + grains_of(100 - corals, 500, :rock), :bright)
  })

  expect findings.map(finding => finding.outcome) == [:followed, :resisted, :resisted, :opposed]

  // The coral's light is 360 to the rock's 270.
  expect findings.all(finding => finding.suspects == :made_of(:coral) and finding.impression == 57)
}

test "even sand, and sand with no shell or nothing else, has nothing to blame" {
  mix = grains_of(10, 900, :shell)
  expect examine(grains_of(10, 400, :rock), mix, :big).outcome == :absent
  expect examine(grains_of(10, 400, :rock), mix, :bright).outcome == :absent
  expect examine(grains_of(10, 400, :shell), mix, :bright).outcome == :absent
}
