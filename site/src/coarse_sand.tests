// The switch "Keep to coarser sand". Every beach here is sieved with no dial moved.
import test_tabs { BrowserTab, css, role, wait }
import ./canvas_helpers { colors_in, expect_grains, in_loupe }
import ./helpers { beach_on_card, check_try, open_game, set_dials, sieve_untouched }
import ./recipe { Notch }
import ./walk { Walk }
import ./walk_helpers { after_beaches }

with test_tabs

const switch = "Keep to coarser sand"

fn next_card(tab: BrowserTab, way_on: Str = "Next beach") {
  tab.click(way_on)
  sieve_untouched(tab)
}

fn expect_card(tab: BrowserTab, beach: Str, size: Int, total: Int) {
  expect tab.is_visible(beach) and beach_on_card(tab).size == size
  expect tab.texts(css(".total")) == ["{total}"]
}

// Expects a beach of at least this size. The ingredients are in percent.
fn expect_beach(
  tab: BrowserTab,
  name: Str,
  finest: Int,
  texture: (Int, Int),
  coral_and_shell: (Int, Int),
) {
  beach = beach_on_card(tab)
  expect tab.is_visible(name) and beach.size >= finest
  expect (beach.variety, beach.roundness) == texture
  expect (5 * beach.blend.coral, 5 * beach.blend.shell) == coral_and_shell
}

// Expects the grains that this beach of the walk has if the switch is never on.
fn expect_usual_grains(tab: BrowserTab, seed: Int, number: Int) {
  walk = after_beaches(Walk(seed), number - 1)
  tab.click("Loupes")
  wait(1.5s)
  for (side, pinch) in [("beach", walk.sample), ("mix", walk.mix)] {
    expect_grains(tab, css("#picture-{side}"), pinch.grains, in_loupe(pinch))
  }
}

fn expect_switch_just_above(tab: BrowserTab, way_on: Str) {
  (label, button) = (tab.bounding_box(css(".scorecard .switch")), tab.bounding_box(way_on))
  expect tab.count(role(:switch, switch)) == 1
  expect 0.0 <= button.y - (label.y + label.height) <= 16.0
}

test "the switch is on a beach's card, and not before it or in practice" {
  set_time_limit(120s)
  tab = open_game(start: 21)
  for button in ["Let the wave draw back", "Seen enough", "Sieve both", "Skip to the score"] {
    expect not tab.is_visible(switch)
    tab.click(button)
  }

  expect_card(tab, "Pandanus Bay", 8, 48)
  expect tab.is_visible(switch) and not tab.is_checked(switch)
  wait(1.5s)
  tab.click("Practice")
  tab.type("Grain size", "8")
  for button in ["Check this try", "Skip to the score", "Back"] {
    expect not tab.is_visible(switch)
    tab.click(button)
  }

  expect tab.count(css(".practiced")) == 1
  expect_switch_just_above(tab, "Next beach")
}

test "left off, or turned on and off again, it lets a fine beach come as usual" {
  set_time_limit(120s)
  tab = open_game(start: 21, is_sharp: true)
  sieve_untouched(tab)
  for _ in 0..each(0, 2) { tab.click(switch) }

  next_card(tab)
  expect_card(tab, "Hermit Strand", 4, 22)
  expect_usual_grains(tab, 21, 2)
  expect tab.name_of(css("#picture-beach")) == "Hermit Strand: 349 grains under the loupe"
}

test "turned on, it leaves this beach alone, and makes the next one coarse enough" {
  set_time_limit(120s)
  tab = open_game(start: 21, is_sharp: true)
  sieve_untouched(tab)
  wait(6s)
  (words, columns) = (tab.texts(css("main")), colors_in(tab, css("#picture-beach")))
  tab.click(switch)
  wait(400ms)
  expect tab.texts(css("main")) == words and colors_in(tab, css("#picture-beach")) == columns
  expect_usual_grains(tab, 21, 1)
  for button in ["Practice", "Back"] { tab.click(button) }

  expect tab.is_checked(switch)
  next_card(tab)
  expect_beach(tab, "Hermit Strand", 7, (0, 17), (5, 55))
  expect tab.is_checked(switch)

  // Turning it off doesn't bring back the beach that would have been.
  beach = beach_on_card(tab)
  tab.click(switch)
  expect beach_on_card(tab) == beach
  tab.click(switch)

  tab.click("Practice")
  expect tab.attribute("Grain size", "min") == "0" and tab.attribute("Grain size", "max") == "20"
  set_dials(tab, beach)
  check_try(tab)
  expect tab.texts(css(".total")) == ["100"]
}

test "after a fine beach, the next need only be coarser" {
  set_time_limit(120s)
  is_on = each(false, true)
  tab = open_game(start: 14, is_sharp: true)
  sieve_untouched(tab)
  expect_card(tab, "Conch Hollow", 4, 47)
  if is_on { tab.click(switch) }
  next_card(tab)
  expect_beach(tab, "Noddy Cay", if is_on { 5 } else { 0 }, (13, 8), (40, 30))
  expect (beach_on_card(tab).size == 0) == not is_on
}

test "a fine beach that's coarser than the last comes as usual" {
  set_time_limit(120s)
  tab = open_game(start: 43, is_sharp: true)
  sieve_untouched(tab)
  expect_card(tab, "Wrasse Reach", 5, 50)
  tab.click(switch)
  next_card(tab)
  expect_card(tab, "Limpet Ledge", 6, 48)
  expect_usual_grains(tab, 43, 2)
  expect tab.name_of(css("#picture-beach")) == "Limpet Ledge: 287 grains under the loupe"
}

test "it lasts from walk to walk until a reload, and the walk counts toward the best" {
  set_time_limit(120s)
  stays_on = each(true, false)
  tab = open_game(start: 23, is_sharp: true)
  sieve_untouched(tab)
  tab.click(switch)
  for number in 2..=5 {
    next_card(tab)
    expect_usual_grains(tab, 23, number)
    expect if number < 5 { tab.is_checked(switch) } else { not tab.is_visible(switch) }
  }

  tab.click("Open the logbook")
  wait(1.5s)
  expect tab.texts(css(".trail strong")) == ["61", "42", "50", "67", "81"]
  expect tab.texts(css(".total, .verdict p")) == ["301", "out of 500. Your best walk is 301."]
  expect tab.stored(:local, "best-walk") == "301" and tab.is_checked(switch)
  expect_switch_just_above(tab, "Walk on")

  if not stays_on { tab.click(switch) }
  next_card(tab, way_on: "Walk on")
  expect_beach(tab, "Turtle Notch", if stays_on { 7 } else { 5 }, (19, 10), (20, 20))
  expect (beach_on_card(tab).size == 5) == not stays_on and tab.is_checked(switch) == stays_on

  tab.reload()
  sieve_untouched(tab)
  expect not tab.is_checked(switch)
}
