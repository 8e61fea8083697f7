const plain = Grain { width: 600, roundness: 50, mineral: :coral }

fn sorted_into(grains: [Grain], sieve: Sieve) -> List<Text> {
  sort_into_columns(grains, sieve)
    .map(column => "{column.label}: {column.members.map(i => "{i}").join(" ")}")
}

test "a grain drops through the first mesh that's wider than it is" {
  widths: List<Width> = [2000, 1999, 1400, 1399, 1000, 999, 700, 699, 500, 499, 350, 349]
  expect sorted_into(widths.map(width => Grain { ..plain, width }), :width)
    == ["<0.35: 11", "<0.5: 9 10", "<0.7: 7 8", "<1: 5 6", "<1.4: 3 4", "<2: 1 2", "2+ mm: 0"]
}

test "roundness has five equal classes, and the last takes a perfect bead" {
  values: List<grain.Roundness> = [0, 19, 20, 39, 40, 59, 60, 79, 80, 100]
  expect sorted_into(values.map(roundness => Grain { ..plain, roundness }), :roundness)
    == ["Jagged: 0 1", "Sharp: 2 3", "Blunt: 4 5", "Worn: 6 7", "Smooth: 8 9"]
}

test "an ingredient that's missing still has its column" {
  grains = [Grain { ..plain, mineral: :rock }, plain, plain]
  expect sorted_into(grains, :mineral) == ["Coral: 1 2", "Shell: ", "Rock: 0"]
}

test "the columns hold every grain once" (grains: List<Grain>, sieve: Sieve) {
  members = sort_into_columns(grains, sieve).flat_map(column => column.members)
  expect members.sorted() == List.filled_by(grains.size, index => index)
}
