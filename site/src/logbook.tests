import test_tabs { BrowserTab, css }
import ./helpers { expect_loupe_of, glimpse, mix_and_sieve, open_game, seed, turtle_notch }
import ./walk { Walk }

with test_tabs

fn numbers(tab: BrowserTab, selector: Str) -> List<Int> {
  tab.texts(css(selector)).map(text => text.to_int() else panic("{text} isn't a number"))
}

// Leaves the dials alone at each beach that's left, and returns the points on each one's card.
fn amble(tab: BrowserTab, beaches: Int) -> List<List<Int>> {
  List.filled_by(beaches, i => {
    glimpse(tab)
    tab.click("Sieve both")
    tab.click("Skip to the score")
    points = numbers(tab, ".points")
    tab.click(if i == beaches - 1 { "Open the logbook" } else { "Next beach" })
    points
  })
}

test "the logbook has each beach's card, and adds them up" {
  set_time_limit(120s)
  tab = open_game()
  mix_and_sieve(tab, turtle_notch)
  tab.click("Next beach")
  cards: List<List<Int>> = [[100, 100, 100, 100]] + amble(tab, 4)
  totals = cards.map(card => card.sum() / 4)
  names = ["Turtle Notch", "Cowrie Cove", "Frigate Spit", "Urchin Gap", "Manta Landing"]

  for i, row in tab.texts(css(".logbook tbody tr")) {
    expect row == "{names[i]} {cards[i].map(points => "{points}").join(" ")} {totals[i]}"
  }

  expect tab.count(css(".logbook canvas")) == 10
  expect_loupe_of(tab, css(`canvas[aria-label="Turtle Notch"]`), Walk(seed).sample)
  expect numbers(tab, ".trail strong") == totals and numbers(tab, ".total") == [totals.sum()]
  expect numbers(tab, ".points") == List.filled_by(4, i => (cards.sum(card => card[i]) + 2) / 5)

  tab.click("Walk on")
  expect tab.is_visible("Pandanus Bay") and tab.count(css(".trail strong")) == 0
  expect tab.stored(:local, "best-walk") == "{totals.sum()}"
}

test "a worse walk leaves the best one alone" {
  set_time_limit(120s)
  tab = open_game()
  tab.store(:local, "best-walk", "480")
  tab.reload()
  _ = amble(tab, 5)
  expect tab.texts(css(".verdict p")) == ["out of 500. Your best walk is 480."]
}
