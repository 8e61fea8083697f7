import test_tabs { BrowserTab, css, wait }
import ./helpers { glimpse, is_warm, mix_and_sieve, open_game, seed }
import ./layout
import ./recipe { Blend, Recipe, middling }
import ./walk { Walk }

with test_tabs

fn counts(tab: BrowserTab, side: Str) -> List<Int> {
  tab.texts(css(".{side} .tubes strong"))
    .map(text => text.to_int() else panic("{text} isn't a count"))
}

// How many of 60 points in the bottom of a tube of the player's are on coral or shell.
fn warm_points(tab: BrowserTab, place: Int, count: Int) -> Int {
  scale = tab.bounding_box(css("#picture-mix")).width / layout.side
  tube = layout.tube(place, count)
  List
    .filled_by(60, i => {
      x = tube.left + tube.width * (F64(i % 6) + 0.5) / 6.0
      tab.color_at(
        css("#picture-mix"),
        scale * x,
        scale * (layout.tube_floor - 6.0 - 7.0 * F64(i / 6)),
      )
    })
    .count(is_warm)
}

test "each way of sorting accounts for every grain of both samples" {
  set_time_limit(120s)
  tab = open_game()
  mix_and_sieve(tab, middling)
  expect tab.texts(css(".tally strong")) == ["108 grains", "177 grains"]
  for tray in ["By size", "By roundness", "By ingredient"] {
    tab.click(tray)
    expect counts(tab, "beach").sum() == 108 and counts(tab, "mix").sum() == 177
  }

  // The beach's 108 grains are 4, 9 and 7 twentieths, and the mix's 177 are 7, 6 and 7.
  expect counts(tab, "beach") == [22, 48, 38] and counts(tab, "mix") == [62, 53, 62]
  expect tab.texts(css(".beach .tubes small")) == ["20%", "44%", "35%"]
}

test "the size columns count the grains that their labels describe" {
  tab = open_game()
  mix_and_sieve(tab, middling)
  widths = Walk(seed).mix.grains.map(grain => Int(grain.width))
  limits = [0, 350, 500, 700, 1000, 1400, 2000, 9999]
  expect counts(tab, "mix")
    == List.filled_by(7, i => widths.count(width => limits[i] <= width < limits[i + 1]))
}

test "grains are drawn in the tube that counts them, and in no other" {
  set_time_limit(120s)
  tab = open_game()
  mix_and_sieve(tab, Recipe { ..middling, roundness: 20, blend: Blend { coral: 20, shell: 0 } })
  tab.click("By ingredient")
  wait(5s)
  expect warm_points(tab, 0, 3) > 15 and warm_points(tab, 1, 3) == 0 and warm_points(tab, 2, 3) == 0
  tab.click("By roundness")
  tab.click("Give every grain equal room")
  wait(2s)
  expect counts(tab, "mix") == [0, 0, 0, 0, 177]
  expect warm_points(tab, 0, 5) == 0 and warm_points(tab, 4, 5) > 15
}

// Whether a line is ruled across one of the player's three tubes, at this height above its floor.
fn is_ruled_at(tab: BrowserTab, place: Int, height: F64) -> Bool {
  scale = tab.bounding_box(css("#picture-mix")).width / layout.side
  x = layout.tube(place, 3).left + 20.0
  color = tab.color_at(css("#picture-mix"), scale * x, scale * (layout.tube_floor - height))
  color.g > 200 and color.r < 130
}

test "with equal room, the beach's shares are ruled across the player's tubes" {
  set_time_limit(120s)
  tab = open_game()
  mix_and_sieve(tab, Recipe { ..middling, blend: Blend { coral: 20, shell: 0 } })
  tab.click("By ingredient")
  tab.click("Give every grain equal room")
  wait(5s)

  // At a full height of 420, the player's 177 corals would take 23 rows and overflow their tube, so
  // the scale is one step smaller. The beach has 48 shell and 38 rock in 108.
  whole = 420.0 * 0.96
  (shell, rock) = (whole * 48.0 / 108.0, whole * 38.0 / 108.0)
  expect is_ruled_at(tab, 1, shell) and not is_ruled_at(tab, 1, rock)
  expect is_ruled_at(tab, 2, rock) and not is_ruled_at(tab, 2, shell)
}

test "the score waits for the sieves, unless they're skipped" {
  tab = open_game()
  glimpse(tab)
  tab.click("Sieve both")
  wait(3s)
  expect tab.count(css(".total")) == 0 and tab.count(css(".trail strong")) == 0
  tab.click("Skip to the score")
  expect tab.texts(css(".total")) == ["36"] and tab.texts(css(".trail strong")) == ["36"]
}

test "leaving before the sieves start doesn't sieve the next beach" {
  tab = open_game()
  glimpse(tab)
  tab.click("Sieve both")
  tab.click("Skip to the score")
  expect tab.count(css(".tubes")) == 2
  tab.click("Next beach")
  wait(6s)
  expect tab.count(css(".tubes")) == 0
  expect tab.name_of(css("#picture-beach")) == "Cowrie Cove: under the wave"
}

test "with reduced motion, the columns are there at once" {
  tab = open_game()
  tab.set_reduced_motion(true)
  glimpse(tab)
  tab.click("Sieve both")
  wait(500ms)
  expect tab.texts(css(".total")) == ["36"] and warm_points(tab, 3, 7) > 0
}
