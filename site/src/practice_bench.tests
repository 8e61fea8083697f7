import test_tabs { BrowserTab, TestColor, css, role, wait }
import ./canvas_helpers { colors_in, expect_grains, expect_loupe_of, in_loupe }
import ./helpers {
  check_try, mix_and_sieve, notches, open_game, seed, set_dials, sieve_and_practice,
  sieve_untouched, turtle_notch,
}
import ./pinch { Pinch }
import ./recipe { Blend, Recipe, middling }
import ./walk { Walk }
import ./walk_helpers { after_beaches, follow_dials }

with test_tabs

fn expect_in_loupe(tab: BrowserTab, side: Str, pinch: Pinch) {
  wait(1.2s)
  expect_grains(tab, css("#picture-{side}"), pinch.grains, in_loupe(pinch))
}

test "a beach can't be practiced until it's sieved" {
  tab = open_game()
  for button in ["Let the wave draw back", "Seen enough", "Sieve both", "Skip to the score"] {
    expect not tab.has_text(css("main"), "Practice")
    tab.click(button)
  }

  expect tab.is_visible(role(:button, "Practice"))
  tab.click("Next beach")
  expect not tab.has_text(css("main"), "Practice")
}

test "practice opens with the two pinches that were scored, and no wave, timer or points" {
  set_time_limit(120s)
  tab = open_game(is_sharp: true)
  sieve_untouched(tab)
  tab.click("Show the big grains")
  tab.click("Practice")
  wait(500ms)
  expect tab.texts(css("hgroup > *"))
    == ["Practice at Turtle Notch", "This doesn't count toward your walk"]
  expect tab.name_of(css("#picture-beach")) == "Turtle Notch: 108 grains under the loupe"
  expect tab.name_of(css("#picture-mix")) == "Your mix: 177 grains under the loupe"
  expect_loupe_of(tab, css("#picture-beach"), Walk(seed).sample)
  expect_loupe_of(tab, css("#picture-mix"), Walk(seed).mix)
  expect notches(tab) == ["10", "10", "10", "7", "13"] and tab.is_focused("Grain size")
  expect tab.count(role(:timer)) == 0 and tab.count(css(".total, .points, .trail, .findings")) == 0
  expect not tab.has_text(css("main"), "Next beach")
}

test "each turn pours a new mix beside the same beach, and practice always opens as it was sieved" {
  set_time_limit(120s)

  // follow_dials pours for every dial, so each has to move.
  sieved = Recipe { size: 16, variety: 15, roundness: 12, blend: Blend { coral: 9, shell: 5 } }
  var walk = Walk(seed)
  follow_dials(edit walk, sieved)
  tab = open_game(is_sharp: true)
  mix_and_sieve(tab, sieved)
  card = tab.texts(css(".scorecard"))
  for opening in 0..2 {
    tab.click("Practice")
    expect notches(tab) == ["16", "15", "12", "9", "14"]
    expect_in_loupe(tab, "mix", walk.mix)
    before = colors_in(tab, css("#picture-mix"))
    tab.press("right")
    tab.press("left")
    wait(1s)
    expect tab.value("Grain size") == "16" and colors_in(tab, css("#picture-mix")) != before
    set_dials(tab, turtle_notch)
    expect_in_loupe(tab, "beach", walk.sample)
    expect tab.name_of(css("#picture-mix")) == "Your mix: 108 grains under the loupe"
    tab.click("Back")
  }

  expect tab.texts(css(".scorecard")) == card
}

// All the words on the page, and some of each picture's pixels.
fn snapshot(tab: BrowserTab) -> (Text, List<TestColor>) {
  (tab.screen(), colors_in(tab, css("#picture-beach")) + colors_in(tab, css("#picture-mix")))
}

test "Back shows the card's samples as they were left, without sieving them again" {
  set_time_limit(120s)
  tab = open_game()
  sieve_untouched(tab)
  for control in ["By ingredient", "Give every grain equal room", "Show the bright grains"] {
    tab.click(control)
  }

  wait(5s)
  left = snapshot(tab)
  tab.click("Practice")
  set_dials(tab, turtle_notch)
  tab.click("Back")
  wait(600ms)
  expect snapshot(tab) == left and tab.is_focused("Practice")
}

fn practice_once(tab: BrowserTab, dials: Recipe) {
  tab.click("Practice")
  set_dials(tab, dials)
  check_try(tab)
  tab.click("Back")
}

test "a try that beats the counted score is noted on the card, and the walk goes on as it would have" {
  set_time_limit(120s)
  tab = open_game(is_sharp: true)
  sieve_untouched(tab)
  practice_once(tab, middling)
  expect tab.count(css(".practiced")) == 0
  practice_once(tab, turtle_notch)
  expect tab.texts(css(".total, .forecast, .practiced")) == [
    "36",
    "Cowrie Cove will differ most in variety, which you matched worst at Turtle Notch.",
    "Practiced to 100",
  ]

  expect tab.texts(css(".trail strong")) == ["36"]

  unpracticed = after_beaches(Walk(seed), 1)
  tab.click("Next beach")
  expect_in_loupe(tab, "mix", unpracticed.mix)
  tab.click("Let the wave draw back")
  expect_in_loupe(tab, "beach", unpracticed.sample)
  expect tab.name_of(css("#picture-beach")) == "Cowrie Cove: 86 grains under the loupe"
  for button in ["Seen enough", "Sieve both", "Skip to the score"] { tab.click(button) }

  expect tab.texts(css(".total, .practiced")) == ["44"]
}

test "the best try outlasts a worse one and a better mix that isn't checked, but not a reload" {
  set_time_limit(120s)
  near = Recipe { size: 13, variety: 13, roundness: 12, blend: Blend { coral: 5, shell: 8 } }
  tab = open_game(start: 11)
  sieve_untouched(tab)
  practice_once(tab, near)
  tab.click("Practice")
  expect notches(tab) == ["10", "10", "10", "7", "13"]
  set_dials(tab, Recipe { ..near, blend: Blend { coral: 7, shell: 10 } })
  check_try(tab)
  expect tab.texts(css(".total, .run")) == ["78", "Counted 67. Tries: 78"]
  expect tab.texts(css(".change")) == ["+30", "+33", "+22", "−44"]
  tab.click("Adjust")
  set_dials(tab, Recipe { ..near, blend: Blend { coral: 3, shell: 6 } })
  tab.click("Back")
  expect tab.texts(css(".total, .practiced")) == ["67", "Practiced to 89"]

  tab.reload()
  sieve_untouched(tab)
  expect tab.texts(css(".total, .practiced")) == ["67"]
}

test "a try counts once it's checked, though its card isn't waited for" {
  tab = open_game()
  sieve_and_practice(tab)
  tab.type("Variety", "3")
  for button in ["Check this try", "Back"] { tab.click(button) }

  expect tab.is_visible("Practiced to 56")
}
