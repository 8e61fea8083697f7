import test_tabs { css, wait }
import ./helpers { numbers, open_game, pass_beaches, sieve_untouched }

with test_tabs

test "a worse walk leaves the best one alone" {
  set_time_limit(120s)
  tab = open_game()
  tab.store(:local, "best-walk", "480")
  tab.reload()
  pass_beaches(tab, 5)
  expect tab.texts(css(".verdict p")) == ["out of 500. Your best walk is 480."]
}

test "a walk counts as the best even if the page is left on its last card" {
  set_time_limit(120s)
  tab = open_game()
  pass_beaches(tab, 4)
  sieve_untouched(tab)
  total = numbers(tab, ".trail strong").sum()
  tab.reload()
  expect tab.stored(:local, "best-walk") == "{total}"
}

test "after every press, what's saved is the best walk whose five beaches have been sieved" {
  set_time_limit(120s)
  tab = open_game()
  var saved = List<Int?>()
  for button in presses_of_a_walk() + ["Walk on", "Let the wave draw back"] {
    tab.click(button)
    saved.push(tab.stored(:local, "best-walk")?.to_int())
    if ["Skip to the score", "Open the logbook"].has(button) { wait(1.5s) }
  }

  // The fifth "Sieve both" is the 23rd press. These beaches score 36, 44, 31, 26 and 47.
  expect saved == List.filled_by(27, i => if i + 1 < 23 { none } else { some(184) })
}

fn presses_of_a_walk() -> List<Text> {
  ["Next beach", "Next beach", "Next beach", "Next beach", "Open the logbook"].flat_map(way_on => {
    ["Let the wave draw back", "Seen enough", "Sieve both", "Skip to the score", way_on]
  })
}
