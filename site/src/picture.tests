import test_tabs { css, wait }
import ./canvas_helpers { expect_loupe_of }
import ./helpers { glimpse, open_game, seed, set_dials, start_sieving }
import ./recipe { Blend, Recipe }
import ./walk { Walk }
import ./walk_helpers { after_beaches, follow_dials }

with test_tabs

test "the loupes show the very grains that are scored" {
  set_time_limit(120s)
  tab = open_game(is_sharp: true)
  wait(1s)
  expect_loupe_of(tab, css("#picture-mix"), Walk(seed).mix)
  tab.click("Let the wave draw back")
  wait(1.5s)
  expect_loupe_of(tab, css("#picture-beach"), Walk(seed).sample)
}

test "the mix is painted grain for grain at the ends of the dials" {
  set_time_limit(120s)
  recipe = each(
    Recipe { size: 0, variety: 20, roundness: 20, blend: Blend { coral: 6, shell: 6 } },
    Recipe { size: 20, variety: 20, roundness: 0, blend: Blend { coral: 6, shell: 6 } },
  )
  tab = open_game(is_sharp: true)
  glimpse(tab)
  set_dials(tab, recipe)
  wait(1s)

  var walk = Walk(seed)
  follow_dials(edit walk, recipe)
  expect_loupe_of(tab, css("#picture-mix"), walk.mix)
}

test "the next beach's loupes show its own grains, and none of the last one's" {
  set_time_limit(120s)
  tab = open_game(is_sharp: true)
  start_sieving(tab)
  tab.click("Skip to the score")
  wait(1s)
  tab.click("Next beach")

  walk = after_beaches(Walk(seed), 1)
  wait(1s)
  expect_loupe_of(tab, css("#picture-mix"), walk.mix)
  tab.click("Let the wave draw back")
  wait(1.5s)
  expect_loupe_of(tab, css("#picture-beach"), walk.sample)
}
