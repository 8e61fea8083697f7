import test_tabs { BrowserTab, css, role, wait }
import ./canvas_helpers { expect_grains, expect_no_other_grains, in_loupe, is_warm }
import ./helpers { mix_and_sieve, numbers, open_game, seed, sieve_untouched, start_sieving }
import ./layout { Pose }
import ./outline { Point }
import ./piles { pile_both }
import ./pinch { Pinch }
import ./recipe { Blend, Recipe, middling }
import ./sieve { Sieve }
import ./walk { Walk }
import ./walk_helpers { follow_dials }

with test_tabs

fn counts(tab: BrowserTab, side: Str) -> List<Int> { numbers(tab, ".{side} .tubes strong") }

// How many of 60 points in the bottom of a tube of the player's are on coral or shell.
fn warm_points(tab: BrowserTab, place: Int, count: Int) -> Int {
  scale = tab.bounding_box(css("#picture-mix")).width / layout.side
  tube = layout.tube(place, count)
  List
    .filled_by(60, i => {
      x = tube.left + tube.width * (F64(i % 6) + 0.5) / 6.0
      tab.color_at(
        css("#picture-mix"),
        scale * x,
        scale * (layout.tube_floor - 6.0 - 7.0 * F64(i / 6)),
      )
    })
    .count(is_warm)
}

test "each way of sorting accounts for every grain of both samples" {
  set_time_limit(120s)
  tab = open_game()
  mix_and_sieve(tab, middling)
  expect tab.texts(css(".tally strong")) == ["108 grains", "177 grains"]
  for grouping in ["By size", "By roundness", "By ingredient"] {
    tab.click(grouping)
    expect counts(tab, "beach").sum() == 108 and counts(tab, "mix").sum() == 177
  }

  // The beach's 108 grains are 4, 9 and 7 twentieths, and the mix's 177 are 7, 6 and 7.
  expect counts(tab, "beach") == [22, 48, 38] and counts(tab, "mix") == [62, 53, 62]
  expect tab.texts(css(".beach .tubes small")) == ["20%", "44%", "35%"]
}

test "the size columns count the grains that their labels describe" {
  tab = open_game()
  mix_and_sieve(tab, middling)
  widths = Walk(seed).mix.grains.map(grain => Int(grain.width))
  limits = [0, 350, 500, 700, 1000, 1400, 2000, 9999]
  expect counts(tab, "mix")
    == List.filled_by(7, i => widths.count(width => limits[i] <= width < limits[i + 1]))
}

test "a column's share is rounded, but one that has a grain never reads 0%" {
  tab = open_game()
  mix_and_sieve(tab, Recipe { ..middling, size: 5 })
  expect tab.texts(css(".mix .tally strong")) == ["286 grains"]
  expect counts(tab, "mix") == [2, 119, 100, 52, 12, 1, 0]
  expect tab.texts(css(".mix .tubes small")) == ["1%", "42%", "35%", "18%", "4%", "<1%", "0%"]
}

test "the caption follows the tabs and the switch, and both start afresh at the next beach" {
  set_time_limit(120s)
  (under_tabs, switch) = (role(:tabpanel), "Give every grain equal room")
  tab = open_game()
  sieve_untouched(tab)
  expect tab.texts(under_tabs)
    == ["These columns are piled as the eye weighs them, where one big grain outweighs many small."]

  tab.click(switch)
  expect tab.texts(under_tabs)
    == ["These columns are piled as the score weighs them, by each one's share of the grains."]
  tab.click("Loupes")
  expect tab.texts(under_tabs)
    == ["These are the two pinches that were scored, just as you saw them."]
  expect tab.is_checked(switch) and tab.is_disabled(switch)

  for button in ["By roundness", "Next beach"] { tab.click(button) }

  // Skipping would choose the size columns itself.
  start_sieving(tab)
  wait(6s)
  expect tab.texts(css("[role=tab][aria-selected=true]")) == ["By size"]
  expect not tab.is_checked(switch) and not tab.is_disabled(switch)
}

test "grains are drawn in the tube that counts them, and in no other" {
  set_time_limit(120s)
  tab = open_game()
  mix_and_sieve(tab, Recipe { ..middling, roundness: 20, blend: Blend { coral: 20, shell: 0 } })
  tab.click("By ingredient")
  wait(5s)
  expect warm_points(tab, 0, 3) > 15 and warm_points(tab, 1, 3) == 0 and warm_points(tab, 2, 3) == 0
  tab.click("By roundness")
  tab.click("Give every grain equal room")
  wait(2s)
  expect counts(tab, "mix") == [0, 0, 0, 0, 177]
  expect warm_points(tab, 0, 5) == 0 and warm_points(tab, 4, 5) > 15
}

// Expects each of the pinch's grains to be painted, over the label that counts it.
fn expect_columns_of(tab: BrowserTab, side: Str, pinch: Pinch, poses: [Pose], columns: Int) {
  picture = css("#picture-{side}")
  expect_grains(tab, picture, pinch.grains, poses)
  in_tubes = List.filled_by(20 * columns, i => {
    tube = layout.tube(i / 20, columns)
    Point { x: tube.left + tube.width / 2.0, y: layout.tube_floor - 10.0 - 21.0 * F64(i % 20) }
  })

  expect_no_other_grains(tab, picture, poses, in_tubes)

  box = tab.bounding_box(picture)
  across = poses.map(pose => box.x + box.width * pose.x / layout.side)
  labels = tab.bounding_boxes(css(".{side} .tubes li"))
  expect counts(tab, side)
    == labels.map(label => across.count(x => label.x < x < label.x + label.width))
}

test "every grain of both samples is painted in the columns, over the count that it's part of" {
  set_time_limit(120s)
  weighing = each(Weighing.bulk, Weighing.count)
  recipe = Recipe { size: 13, variety: 16, roundness: 12, blend: Blend { coral: 9, shell: 4 } }
  var walk = Walk(seed)
  follow_dials(edit walk, recipe)

  tab = open_game(is_sharp: true)
  mix_and_sieve(tab, recipe)
  if weighing == :count { tab.click("Give every grain equal room") }
  for (grouping, sieve) in [
    ("By size", Sieve.width),
    ("By roundness", :roundness),
    ("By ingredient", :mineral),
  ] {
    tab.click(grouping)
    wait(if sieve == :width { 4.5s } else { 1.5s })
    (beach, mix) = pile_both(walk.sample, walk.mix, sieve, weighing)
    expect_columns_of(tab, "beach", walk.sample, beach.poses, sieve.column_count())
    expect_columns_of(tab, "mix", walk.mix, mix.poses, sieve.column_count())
  }

  // The page says that these are the two pinches that were scored, just as they were seen.
  tab.click("Loupes")
  wait(1.5s)
  expect_grains(tab, css("#picture-beach"), walk.sample.grains, in_loupe(walk.sample))
  expect_grains(tab, css("#picture-mix"), walk.mix.grains, in_loupe(walk.mix))
}

// Whether a line is ruled across one of the player's three tubes, at this height above its floor.
fn is_ruled_at(tab: BrowserTab, place: Int, height: F64) -> Bool {
  scale = tab.bounding_box(css("#picture-mix")).width / layout.side
  x = layout.tube(place, 3).left + 20.0
  color = tab.color_at(css("#picture-mix"), scale * x, scale * (layout.tube_floor - height))
  color.g > 200 and color.r < 130
}

test "with equal room, the beach's shares are ruled across the player's tubes" {
  set_time_limit(120s)
  tab = open_game()
  mix_and_sieve(tab, Recipe { ..middling, blend: Blend { coral: 20, shell: 0 } })
  tab.click("By ingredient")
  tab.click("Give every grain equal room")
  wait(5s)

  // At a full height of 420, the player's 177 corals would take 23 rows and overflow their tube, so
  // the scale is one step smaller. The beach has 48 shell and 38 rock in 108.
  whole = 420.0 * 0.96
  (shell, rock) = (whole * 48.0 / 108.0, whole * 38.0 / 108.0)
  expect is_ruled_at(tab, 1, shell) and not is_ruled_at(tab, 1, rock)
  expect is_ruled_at(tab, 2, rock) and not is_ruled_at(tab, 2, shell)
}

test "the score waits for the sieves, unless they're skipped" {
  tab = open_game()
  start_sieving(tab)
  wait(3s)
  expect tab.count(css(".total")) == 0 and tab.count(css(".trail strong")) == 0
  tab.click("Skip to the score")
  expect tab.texts(css(".total")) == ["36"] and tab.texts(css(".trail strong")) == ["36"]
}

test "leaving before the sieves start doesn't sieve the next beach" {
  tab = open_game()
  start_sieving(tab)
  tab.click("Skip to the score")
  expect tab.count(css(".tubes")) == 2
  tab.click("Next beach")
  wait(6s)
  expect tab.count(css(".tubes")) == 0
  expect tab.name_of(css("#picture-beach")) == "Cowrie Cove: under the wave"
}

test "with reduced motion, the columns are there at once" {
  tab = open_game()
  tab.set_reduced_motion(true)
  start_sieving(tab)
  wait(500ms)
  expect tab.texts(css(".total")) == ["36"] and warm_points(tab, 3, 7) > 0
}
