import test_tabs { BrowserTab, css, wait }
import ./canvas_helpers { expect_grains, in_loupe }
import ./helpers {
  check_try, mix_and_sieve, open_game, seed, set_dials, sieve_and_practice, sieve_untouched,
  turtle_notch,
}
import ./piles { pile_both }
import ./recipe { Blend, Recipe, middling }
import ./walk { Walk }
import ./walk_helpers { after_beaches }

with test_tabs

fn score_and_hint(tab: BrowserTab) -> List<Text> { tab.texts(css(".total, .advice")) }

fn changes(tab: BrowserTab) -> List<Text> { tab.texts(css(".change")) }

fn run(tab: BrowserTab) -> Text { tab.texts(css(".run")).join("") }

// Goes from one try's card to the next one's.
fn try_again(tab: BrowserTab, dials: Recipe) {
  tab.click("Adjust")
  set_dials(tab, dials)
  check_try(tab)
}

test "the mix that counted scores the same again, and its card has no forecast, notch or measure" {
  tab = open_game()
  sieve_and_practice(tab)
  check_try(tab)
  expect tab.texts(css(".scorecard :is(.total, h2, p, li, button)")) == [
    "36",
    "From another ocean",
    "out of 100, with every grain counted once",
    "Counted 36. Tries: 36",
    "Grain size no change 34",
    "Variety no change 23",
    "Roundness no change 23",
    "Ingredients no change 67",
    "Try more alike",
    "Adjust",
  ]

  expect tab.count(css(".forecast, .gauge, .blend-bar, .measure")) == 0
}

test "following the hints gets to the very same sand, and the last six tries are listed" {
  set_time_limit(120s)
  tab = open_game()
  sieve_and_practice(tab)
  check_try(tab)
  for button in ["Back", "Practice"] { tab.click(button) }

  tab.type("Variety", "3")
  check_try(tab)
  expect score_and_hint(tab) == ["56", "Try more jagged"]
  expect changes(tab) == ["no change", "+77", "no change", "no change"]
  try_again(tab, Recipe { ..middling, variety: 3, roundness: 3 })
  expect score_and_hint(tab) == ["75", "Try coarser"] and run(tab) == "Counted 36. Tries: 56, 75"
  try_again(tab, Recipe { ..turtle_notch, blend: middling.blend })
  expect score_and_hint(tab) == ["91", "Try more shell and less coral"]
  try_again(tab, turtle_notch)
  expect score_and_hint(tab) == ["100"] and tab.is_visible("The very same sand")
  expect changes(tab) == ["+66", "+77", "+77", "+33"]
  expect run(tab) == "Counted 36. Tries: 56, 75, 91, 100"
  for _ in 0..3 {
    tab.click("Adjust")
    check_try(tab)
  }

  expect run(tab) == "Counted 36. Tries: 75, 91, 100, 100, 100, 100"
}

test "a try has its own columns and notes, and can lose points or overshoot a dial" {
  set_time_limit(120s)
  tab = open_game()
  mix_and_sieve(tab, Recipe { ..middling, size: 16, variety: 15 })
  tab.click("Practice")
  expect tab.value("Grain size") == "16" and tab.value("Variety") == "15"
  check_try(tab)
  expect tab.texts(css(".mix .tubes strong")) == ["0", "7", "22", "27", "20", "11", "4"]
  expect tab.texts(css(".beach .tubes strong")) == ["0", "0", "0", "68", "37", "3", "0"]
  expect tab.is_visible("The big grains may have fooled you")
    and run(tab) == "Counted 47. Tries: 47"

  try_again(tab, Recipe { ..turtle_notch, size: 20 })
  expect score_and_hint(tab) == ["89", "Try finer"]
  expect changes(tab) == ["−42", "+100", "+77", "+31"]
  try_again(tab, Recipe { ..turtle_notch, variety: 1 })
  expect score_and_hint(tab) == ["94", "Try more jumbled"]
  try_again(tab, Recipe { ..turtle_notch, roundness: 1 })
  expect score_and_hint(tab) == ["94", "Try smoother"]
  expect tab.texts(css(".findings h3"))
    == ["You saw past the big grains", "You saw past the bright chips"]

  // That's 75 grains of shell in 108.
  try_again(tab, Recipe { ..turtle_notch, blend: Blend { coral: 2, shell: 14 } })
  expect tab.texts(css(".lure-bright p"))[0].ends_with("Your mix was 69% shell.")
}

test "of two ingredients that are equally far over, the hint names coral" {
  tab = open_game(start: 11)
  sieve_and_practice(tab)
  set_dials(tab, Recipe {
    size: 13,
    variety: 13,
    roundness: 12,
    blend: Blend { coral: 5, shell: 8 },
  })

  check_try(tab)
  expect score_and_hint(tab) == ["89", "Try more rock and less coral"]
}

test "the pinches on show are the ones that are sieved, and Adjust brings them back" {
  set_time_limit(120s)
  visit = after_beaches(Walk(seed), 1).visits[0]
  var practice = Practice(visit, 0)
  practice.set_dials(Recipe { ..middling, size: 14 })
  (beach, mix) = (css("#picture-beach"), css("#picture-mix"))

  tab = open_game(is_sharp: true)
  sieve_and_practice(tab)
  tab.type("Grain size", "14")
  wait(1s)
  expect_grains(tab, mix, practice.mix.grains, in_loupe(practice.mix))

  tab.click("Check this try")
  wait(3s)
  expect tab.is_visible("Through the sieves") and tab.count(css(".total")) == 0
  wait(3s)
  piled = pile_both(visit.sample, practice.mix, :width, :bulk)
  expect_grains(tab, beach, visit.sample.grains, piled.0.poses)
  expect_grains(tab, mix, practice.mix.grains, piled.1.poses)

  for button in ["By roundness", "Show the big grains", "Adjust"] { tab.click(button) }

  wait(1.5s)
  expect_grains(tab, beach, visit.sample.grains, in_loupe(visit.sample))
  expect_grains(tab, mix, practice.mix.grains, in_loupe(practice.mix))
  expect tab.value("Grain size") == "14" and tab.count(css(".total, .advice, .findings")) == 0
}

test "going back while a try is in the sieves leaves the card's samples alone" {
  tab = open_game()
  sieve_untouched(tab)
  for button in ["By ingredient", "Practice", "Check this try", "Back"] { tab.click(button) }

  expect tab.is_visible("Next beach")
  wait(6s)
  expect tab.texts(css(".beach .tubes span")) == ["Coral", "Shell", "Rock"]
}

test "a double click on Check makes one try" {
  tab = open_game()
  sieve_and_practice(tab)
  tab.double_click("Check this try")
  wait(6s)
  expect run(tab) == "Counted 36. Tries: 36"
}
