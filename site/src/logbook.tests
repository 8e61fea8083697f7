import test_tabs { BrowserTab, css, wait }
import ./canvas_helpers { expect_grains, expect_loupe_of, in_loupe }
import ./helpers {
  check_try, leave_card, mix_and_sieve, numbers, open_game, pass_beaches, seed, set_dials,
  sieve_untouched, start_sieving, turtle_notch,
}
import ./recipe { Blend, Recipe }
import ./walk { Walk }
import ./walk_helpers { after_beaches, follow_dials }
import ./window_helpers { is_on_screen }

with test_tabs

test "the logbook has each beach's card, and adds them up" {
  set_time_limit(120s)
  tab = open_game()
  mix_and_sieve(tab, turtle_notch)
  tab.click("Next beach")
  var cards: List<List<Int>> = [[100, 100, 100, 100]]
  for _ in 2..=5 {
    sieve_untouched(tab)
    cards.push(numbers(tab, ".points"))
    leave_card(tab)
  }

  totals = cards.map(card => card.sum() / 4)
  names = ["Turtle Notch", "Cowrie Cove", "Frigate Spit", "Urchin Gap", "Manta Landing"]

  for i, row in tab.texts(css(".logbook tbody tr")) {
    expect row == "{names[i]} Practice {cards[i].map(points => "{points}").join(" ")} {totals[i]}"
  }

  expect tab.count(css(".logbook tbody tr")) == 5 and tab.count(css(".logbook canvas")) == 10
  expect numbers(tab, ".trail strong") == totals and numbers(tab, ".total") == [totals.sum()]
  expect numbers(tab, ".points") == List.filled_by(4, i => (cards.sum(card => card[i]) + 2) / 5)

  tab.click("Walk on")
  expect tab.is_visible("Pandanus Bay") and tab.count(css(".trail strong")) == 0
  expect tab.stored(:local, "best-walk") == "{totals.sum()}"
}

test "the logbook ranks the walk by its total" {
  set_time_limit(120s)
  (start, total, words) = each((7, "184", "Day tripper"), (23, "301", "Keen paddler"))
  tab = open_game(start: start)
  pass_beaches(tab, 5)
  expect tab.texts(css(".verdict :is(.total, h2)")) == [total, words]
}

test "the rank changes at 300, 375 and 450" {
  expect rank(299) == "Day tripper"
  for total in [300, 374] { expect rank(total) == "Keen paddler" }
  for total in [375, 449] { expect rank(total) == "Seasoned beachcomber" }
  for total in [450, 500] { expect rank(total) == "Honorary parrotfish" }
}

fn thumbnail(row: Int, place: Int) -> Text {
  css(".logbook tbody tr:nth-child({row + 1}) canvas:nth-child({place + 1})")
}

test "each row of the logbook shows every grain of that beach, and then of the player's mix" {
  set_time_limit(120s)
  tab = open_game()
  mix_and_sieve(tab, turtle_notch)
  tab.click("Next beach")
  pass_beaches(tab, 4)

  var walk = Walk(seed)
  follow_dials(edit walk, turtle_notch)
  visits = after_beaches(walk, 5).visits
  expect visits.size == 5
  for row, visit in visits {
    expect tab.name_of(thumbnail(row, 0)) == visit.name
    expect tab.name_of(thumbnail(row, 1)) == "Your mix for {visit.name}"
    for place, pinch in [visit.sample, visit.mix] {
      if row == 0 {
        expect_loupe_of(tab, thumbnail(row, place), pinch)
      } else {
        expect_grains(tab, thumbnail(row, place), pinch.grains, in_loupe(pinch))
      }
    }
  }
}

test "practice from a row is at that beach, and changes nothing in the logbook but that row's note" {
  set_time_limit(120s)
  tab = open_game(is_sharp: true)
  pass_beaches(tab, 5)
  rows = tab.texts(css(".logbook tbody tr"))
  summary = tab.texts(css(".scorecard"))
  var walk = after_beaches(Walk(seed), 5)
  spit = copy walk.visits[2]
  tab.click("Practice at Frigate Spit")
  wait(500ms)
  expect tab.name_of(css("#picture-beach")) == "Frigate Spit: 256 grains under the loupe"
  expect_grains(tab, css("#picture-beach"), spit.sample.grains, in_loupe(spit.sample))
  expect_grains(tab, css("#picture-mix"), spit.mix.grains, in_loupe(spit.mix))
  set_dials(tab, Recipe {
    size: 5,
    variety: 16,
    roundness: 2,
    blend: Blend { coral: 7, shell: 12 },
  })

  check_try(tab)
  expect tab.texts(css(".run")) == ["Counted 31. Tries: 100"]
  tab.click("Back")

  noted: List<Text> = ["Frigate Spit Practice Practiced to 100 46 34 12 34 31"]
  expect tab.texts(css(".logbook tbody tr")) == rows[..2] + noted + rows[3..]
  expect tab.is_focused("Practice at Frigate Spit") and tab.texts(css(".scorecard")) == summary
  for place, pinch in [spit.sample, spit.mix] {
    expect_grains(tab, thumbnail(2, place), pinch.grains, in_loupe(pinch))
  }

  expect numbers(tab, ".trail strong") == [36, 44, 31, 26, 47]
  expect numbers(tab, ".total, .points") == [184, 28, 29, 52, 41]
  expect tab.has_text(css(".verdict"), "Your best walk is 184.")
  expect tab.stored(:local, "best-walk") == "184"

  walk.move_on()
  tab.click("Walk on")
  tab.click("Let the wave draw back")
  wait(1.2s)
  expect tab.name_of(css("#picture-beach")) == "Pandanus Bay: 193 grains under the loupe"
  expect_grains(tab, css("#picture-beach"), walk.sample.grains, in_loupe(walk.sample))
  for button in ["Seen enough", "Sieve both", "Skip to the score"] { tab.click(button) }

  expect tab.texts(css(".total, .practiced")) == ["33"]
}

test "a best try lasts to the logbook, and is gone when a later walk comes to a beach of that name" {
  set_time_limit(120s)
  tab = open_game()
  tab.set_reduced_motion(true)
  for number in 1..=15 {
    start_sieving(tab)
    if number == 1 {
      tab.click("Practice")
      tab.type("Variety", "3")
      for button in ["Check this try", "Back"] { tab.click(button) }
    }

    tab.click(if number % 5 == 0 { "Open the logbook" } else { "Next beach" })
    if number == 5 {
      expect tab.texts(css("tr:first-child .practiced")) == ["Practiced to 56"]
    }

    if number % 5 == 0 {
      wait(1.5s)
      tab.click("Walk on")
    }
  }

  start_sieving(tab)
  expect tab.is_visible("Turtle Notch") and tab.is_visible("Practice")
  expect tab.count(css(".practiced")) == 0
}

// A short window has a narrower page. The layout changes at 769 and at 993.
test "every row's figures, headings, pictures and button show without scrolling sideways" {
  set_time_limit(120s)
  tab = open_game()
  pass_beaches(tab, 5)
  headings: List<Text> = ["Size", "Variety", "Roundness", "Ingredients", "Score"]
  for width in [320, 390, 768, 769, 844, 993, 1024, 1100, 1280, 1920] {
    for height in [390, 768] {
      tab.resize(width, height)
      expect not tab.overflows_horizontally(css("html, .logbook, .logbook td"))
      expect tab.texts(css(".logbook tbody tr"))[0] == "Turtle Notch Practice 34 23 23 67 36"

      // Up to 768, each row is a card, whose cells draw their own headings.
      if width > 768 {
        expect tab.texts(css(".logbook thead th"))[2..] == headings
        expect not tab.overflows_horizontally(css(".logbook th"))
      } else {
        for i, heading in headings {
          cell = css(".logbook tbody tr:first-child > :nth-child({i + 3})")
          expect tab.attribute(cell, "data-label") == heading
        }
      }

      book = tab.bounding_box(css(".logbook"))
      parts = tab.bounding_boxes(css(".logbook tbody :is(tr > *, canvas, button)"))
      expect parts.size == 5 * (7 + 2 + 1)
      expect parts.all(
        part => book.x <= part.x and part.x + part.width <= book.x + book.width + 0.5
      )
      expect tab.bounding_boxes(css(".logbook canvas")).all(picture => {
        picture.width >= 72.0 and (picture.width - picture.height).abs() < 0.5
      })
    }
  }
}

test "the logbook shows each row's Practice without scrolling sideways, and Back finds that row" {
  set_time_limit(120s)
  tab = open_game()
  for way_on in List.filled(4, "Next beach") + ["Open the logbook"] {
    sieve_untouched(tab)
    expect not tab.overflows_horizontally(css(".scorecard, .scorecard button"))
    tab.click(way_on)
  }

  for (width, height) in [(390, 740), (320, 568), (844, 340), (1024, 700)] {
    tab.resize(width, height)
    tab.scroll_by(css("main"), 0.0, -5000.0)
    buttons = tab.bounding_boxes(css(".logbook button"))
    expect buttons.size == 5 and buttons.all(box => 0.0 <= box.x <= F64(width) - box.width)
    expect not tab.overflows_horizontally(css("html"))
    for button in ["Practice at Manta Landing", "Back"] { tab.click(button) }

    expect is_on_screen(tab.bounding_box("Practice at Manta Landing"), width, height)
  }
}
