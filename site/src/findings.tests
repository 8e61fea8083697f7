import test_tabs { BrowserTab, css, wait }
import ./canvas_helpers { colors_in, in_loupe, is_warm, minerals_at }
import ./helpers {
  mix_and_sieve, open_game, pass_beaches, seed, sieve_untouched, start_sieving, turtle_notch,
}
import ./recipe { Blend, Recipe, middling }
import ./walk { Walk }
import ./walk_helpers { after_beaches, follow_dials }

with test_tabs

// A note's heading, and its sentences.
fn note_on(tab: BrowserTab, lure: Lure) -> List<Text> {
  tab.texts(css(".lure-{lure.name} :is(h3, p)"))
}

test "a mix that's too coarse and too shelly is told what may have led it there" {
  tab = open_game()
  mix_and_sieve(tab, Recipe { ..turtle_notch, size: 20, blend: Blend { coral: 2, shell: 14 } })
  expect tab.texts(css(".findings h3"))
    == ["The big grains may have fooled you", "The bright chips may have fooled you"]

  // These were worked out apart from the page, from a list of the beach's 108 grains.
  expect tab.texts(css(".findings p")) == [
    "The beach's 11 biggest were 10% of its grains, and 18% of the sand in view. Your mix was 21% coarser.",
    "Shell was 44% of the beach's grains, and gave 80% of its light. Your mix was 70% shell.",
  ]
}

test "a mix of the right size and far too much variety is told that big grains may have fooled it" {
  tab = open_game()
  mix_and_sieve(tab, Recipe { ..middling, size: 16, variety: 15 })
  expect note_on(tab, :big) == [
    "The big grains may have fooled you",
    "The beach's 11 biggest were 10% of its grains, and 18% of the sand in view. Your average grain was just as wide. Its variety was ±36%, against the beach's ±12%.",
  ]

  expect tab.texts(css(".total")) == ["47"]
  expect tab.texts(css(".mark-ingredients .measure"))[0] == "coral 20%, shell 44%, rock 35%"
}

test "variety decides from four points out, either way, and only then is it mentioned" {
  set_time_limit(120s)
  (start, size, variety, title, ending) = each(
    (7, 16, 5, "The big grains may have fooled you", "±16%, against the beach's ±12%."),
    (7, 16, 4, "You saw past the big grains", "Your average grain was just as wide."),
    (11, 13, 11, "The big grains weren't to blame", "±28%, against the beach's ±32%."),
  )
  tab = open_game(start: start)
  mix_and_sieve(tab, Recipe { ..middling, size, variety })
  expect note_on(tab, :big)[0] == title and note_on(tab, :big)[1].ends_with(ending)
}

test "a mix that's much too fine keeps its heading, and is told of its variety too" {
  tab = open_game()
  mix_and_sieve(tab, middling)
  expect note_on(tab, :big) == [
    "The big grains weren't to blame",
    "The beach's 11 biggest were 10% of its grains, and 18% of the sand in view. Your mix was 25% finer. Its variety was ±26%, against the beach's ±12%.",
  ]
}

test "an even beach has no giants to blame, but a jumbled mix is still told of its variety" {
  tab = open_game(start: 21)
  pass_beaches(tab, 1)
  mix_and_sieve(tab, middling)
  expect note_on(tab, :big)[0] == "No giants to mislead you"
  expect note_on(tab, :big)[1].ends_with("Its variety was ±26%, against the beach's ±6%.")
}

// Seed 159's second beach has nine coral grains in dark rock.
const noddy_cay = Recipe {
  size: 16,
  variety: 17,
  roundness: 13,
  blend: Blend { coral: 2, shell: 0 },
}

test "five times too much coral is told that the coral may have fooled it" {
  tab = open_game(start: 159)
  pass_beaches(tab, 1)
  mix_and_sieve(tab, Recipe { ..noddy_cay, blend: Blend { coral: 10, shell: 0 } })
  expect note_on(tab, :bright) == [
    "The bright coral grains may have fooled you",
    "Coral was 10% of the beach's grains, and gave 56% of its light. Your mix was 51% coral.",
  ]
}

test "the right amount of coral has seen past it" {
  tab = open_game(start: 159)
  pass_beaches(tab, 1)
  mix_and_sieve(tab, noddy_cay)
  expect note_on(tab, :bright)[0] == "You saw past the bright coral grains"
  expect tab.texts(css(".total")) == ["100"]
}

test "on a beach with both, the note is about coral only if it alone may have fooled the player" {
  set_time_limit(120s)
  (blend, title, sentences) = each(
    (
      Blend { coral: 10, shell: 1 },
      "The bright coral grains may have fooled you",
      "Coral was 20% of the beach's grains, and gave 45% of its light. Your mix was 50% coral.",
    ),
    (
      Blend { coral: 10, shell: 5 },
      "The bright chips may have fooled you",
      "Shell was 5% of the beach's grains, and gave 38% of its light. Your mix was 25% shell.",
    ),
    (
      Blend { coral: 4, shell: 1 },
      "You saw past the bright chips",
      "Shell was 5% of the beach's grains, and gave 38% of its light. Your mix was 5% shell.",
    ),
  )
  tab = open_game(start: 118)
  pass_beaches(tab, 1)
  mix_and_sieve(tab, Recipe { ..middling, size: 9, variety: 11, blend })
  expect note_on(tab, :bright) == [title, sentences]
}

test "on a beach that's nearly all shell, no bright grains stood out" {
  tab = open_game(start: 23)
  pass_beaches(tab, 1)
  mix_and_sieve(tab, middling)
  expect note_on(tab, :bright) == [
    "No bright grains stood out",
    "Shell was 90% of the beach's grains, and gave 94% of its light. Your mix was 30% shell.",
  ]
}

test "on a beach that's all rock, the note says that it had no shell" {
  set_time_limit(120s)
  tab = open_game(start: 153)
  pass_beaches(tab, 3)
  sieve_untouched(tab)
  expect tab.is_visible("Nautilus Inlet") and tab.texts(css(".total")) == ["48"]
  expect tab.texts(css(".mark-ingredients .measure"))[0] == "coral 0%, shell 0%, rock 100%"
  expect note_on(tab, :bright)
    == ["No bright grains stood out", "The beach had no shell. Your mix was 30% shell."]
}

test "showing the bright grains dims the rest, until it's turned off or the beach is left" {
  tab = open_game()
  mix_and_sieve(tab, Recipe { ..turtle_notch, blend: Blend { coral: 20, shell: 0 } })
  tab.click("Loupes")
  for is_dimmed in [true, false, true] {
    tab.click("Show the bright grains")
    wait(1.5s)
    expect colors_in(tab, css("#picture-mix")).any(is_warm) != is_dimmed
  }

  tab.click("Next beach")
  wait(1s)
  expect colors_in(tab, css("#picture-mix")).any(is_warm)
}

test "the grains that are picked out are the widest tenth, or the shell, and no others" {
  set_time_limit(120s)
  tab = open_game(is_sharp: true)
  start_sieving(tab)
  tab.click("Skip to the score")
  tab.click("Loupes")
  walk = Walk(seed)
  for lure in Lure.all {
    tab.click("Show the {lure.name} grains")
    wait(1.5s)

    // The beach has 108 grains and the mix 177, and they come widest first.
    for (side, pinch, tenth) in [("beach", walk.sample, 11), ("mix", walk.mix, 18)] {
      painted = minerals_at(tab, css("#picture-{side}"), in_loupe(pinch))
      for i, grain in pinch.grains {
        is_picked = if lure == :big { i < tenth } else { grain.mineral == :shell }
        expect (painted[i] == grain.mineral) == is_picked
      }
    }
  }
}

fn expect_coral_lit(tab: BrowserTab, walk: Walk, on_beach: Int, in_mix: Int) {
  tab.click("Show the bright grains")
  wait(1.5s)
  expect tab.attribute("Show the bright grains", "aria-pressed") == "true"
  for (side, pinch, corals) in [("beach", walk.sample, on_beach), ("mix", walk.mix, in_mix)] {
    painted = minerals_at(tab, css("#picture-{side}"), in_loupe(pinch))
    expect painted.count(mineral => mineral == :coral) == corals
    for i, grain in pinch.grains {
      expect (painted[i] == grain.mineral) == (grain.mineral == :coral)
    }
  }
}

test "a note about coral picks out the coral in both samples, even if the mix has shell" {
  set_time_limit(120s)
  recipe = Recipe { ..noddy_cay, blend: Blend { coral: 10, shell: each(0, 4) } }
  var walk = after_beaches(Walk(159), 1)
  follow_dials(edit walk, recipe)

  tab = open_game(start: 159, is_sharp: true)
  pass_beaches(tab, 1)
  mix_and_sieve(tab, recipe)
  tab.click("Loupes")
  expect_coral_lit(tab, walk, 9, 44)
}

test "if coral stood out and shell didn't, the note is about coral, and so is what Show lights" {
  set_time_limit(120s)
  tab = open_game(start: 99, is_sharp: true)
  pass_beaches(tab, 3)
  sieve_untouched(tab)
  expect tab.is_visible("Noddy Cay") and tab.texts(css(".total")) == ["45"]
  expect note_on(tab, :bright) == [
    "You saw past the bright coral grains",
    "Coral was 40% of the beach's grains, and gave 78% of its light. Your mix was 35% coral.",
  ]

  tab.click("Loupes")
  expect_coral_lit(tab, after_beaches(Walk(99), 3), 43, 62)
}

test "coral that stood out alone wasn't to blame for a mix with too little of it" {
  set_time_limit(120s)
  tab = open_game(start: 62, is_sharp: true)
  pass_beaches(tab, 4)
  sieve_untouched(tab)
  expect tab.is_visible("Parrotfish Point")
  expect note_on(tab, :bright) == [
    "The bright coral grains weren't to blame",
    "Coral was 65% of the beach's grains, and gave 76% of its light. Your mix was 35% coral.",
  ]
}
