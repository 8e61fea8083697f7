import test_tabs { css, wait }
import ./helpers { beach_on_card, glimpse, mix_and_sieve, open_game, start_sieving, turtle_notch }
import ./recipe { middling }

with test_tabs

test "the card shows both samples' measures, and the points that their gaps earn" {
  tab = open_game()
  mix_and_sieve(tab, Recipe { ..middling, roundness: 5 })
  expect tab.texts(css(".measure")) == [
    "0.99 mm",
    "0.74 mm",
    "±12%",
    "±26%",
    "22% worn",
    "30% worn",
    "coral 20%, shell 44%, rock 35%",
    "coral 35%, shell 30%, rock 35%",
  ]

  // The gaps are 33 of 50, 14 of 18, 8 of 36 and 15 of 45.
  expect tab.texts(css(".points")) == ["34", "23", "78", "67"]
  expect tab.texts(css(".total")) == ["50"] and tab.is_visible("From another ocean")
  expect tab.texts(css(".trail strong")) == ["50"]
  expect beach_on_card(tab) == turtle_notch
  expect tab.name_of(css(".mark-roundness .reading + .reading .gauge")) == "Notch 5 of 20"
}

test "the beach's own dials score 100" {
  tab = open_game()
  mix_and_sieve(tab, turtle_notch)
  expect tab.texts(css(".points")) == ["100", "100", "100", "100"]
  expect tab.is_visible("The very same sand")
}

test "the verdict changes at 90, 75 and 60" {
  set_time_limit(120s)
  (dials, total, words) = each(
    (
      Recipe { ..turtle_notch, size: 19, blend: Blend { coral: 4, shell: 8 } },
      "90",
      "A parrotfish couldn't tell",
    ),
    (Recipe { ..turtle_notch, roundness: 7 }, "89", "From just along the shore"),
    (Recipe { ..turtle_notch, roundness: 12 }, "75", "From just along the shore"),
    (Recipe { ..turtle_notch, variety: 4, roundness: 11 }, "74", "The same island, at least"),
    (Recipe { ..turtle_notch, variety: 8, roundness: 12 }, "60", "The same island, at least"),
    (Recipe { ..turtle_notch, size: 8, variety: 9 }, "59", "From another ocean"),
  )
  tab = open_game()
  mix_and_sieve(tab, dials)
  expect tab.texts(css(".verdict :is(.total, h2)")) == [total, words]
}

test "both ends of every dial can be reached" {
  set_time_limit(120s)
  (notch, blend, shares) = each(
    (0, Blend { coral: 0, shell: 0 }, "coral 0%, shell 0%, rock 100%"),
    (20, Blend { coral: 20, shell: 0 }, "coral 100%, shell 0%, rock 0%"),
    (20, Blend { coral: 0, shell: 20 }, "coral 0%, shell 100%, rock 0%"),
  )
  tab = open_game()
  mix_and_sieve(tab, Recipe { size: notch, variety: notch, roundness: notch, blend })
  expected = if notch == 0 {
    ["0.46 mm", "±6%", "10% worn"]
  } else {
    ["1.20 mm", "±46%", "90% worn"]
  }

  expect tab.texts(css(".reading + .reading .measure")) == expected.map(it => "{it}") + [shares]
}

test "the next beach differs most in the property that the card names" {
  tab = open_game()
  mix_and_sieve(tab, Recipe { ..turtle_notch, size: 15, roundness: 12 })
  expect tab.texts(css(".forecast"))
    == ["Cowrie Cove will differ most in roundness, which you matched worst at Turtle Notch."]
  tab.click("Next beach")
  expect tab.is_visible("Beach 2 of 5")
  expect tab.is_visible("Cowrie Cove") and tab.value("Grain size") == "10"
  expect tab.value("Where coral ends") == "7" and tab.value("Where rock begins") == "13"
  mix_and_sieve(tab, middling)
  beach = beach_on_card(tab)
  expect (beach.roundness - 3).abs() >= 7
  expect (beach.size - 16).abs() <= 4 and (beach.variety - 3).abs() <= 4
}

test "after the right mix, the forecast is the first dial, since nothing was missed" {
  tab = open_game()
  mix_and_sieve(tab, turtle_notch)
  expect tab.texts(css(".forecast"))
    == ["Cowrie Cove will differ most in grain size, since you missed nothing at Turtle Notch."]
}

test "a double click on Sieve scores the beach once, and stays on it" {
  tab = open_game()
  glimpse(tab)
  tab.double_click("Sieve both")
  wait(6s)
  expect tab.texts(css(".trail strong")) == ["36"] and tab.is_visible("Next beach")
}

test "the score doesn't take the focus from a control that's in use" {
  tab = open_game()
  start_sieving(tab)
  wait(2s)
  tab.focus("Give every grain equal room")
  wait(4s)
  expect tab.is_visible("Next beach") and tab.is_focused("Give every grain equal room")
}
