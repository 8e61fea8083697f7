// The dials under a finger: taps, drags and swipes.
import random
import test_tabs { BrowserTab, TestColor, css, wait }
import ./canvas_helpers { colors_in }
import ./helpers { glimpse, notch_of, notches, open_by_touch, set_dials, sliders, turtle_notch }
import ./window_helpers { place_of, scrolled, stroke }

with test_tabs

fn grains_of_mix(tab: BrowserTab) -> List<TestColor> {
  wait(400ms)
  colors_in(tab, css("#picture-mix"))
}

fn open_right_mix(width: Int, height: Int) -> BrowserTab {
  tab = open_by_touch(width, height)
  glimpse(tab)
  set_dials(tab, turtle_notch)

  // Typing moved the focus and scrolled the page, and a finger would have done neither.
  tab.focus("Grain size")
  tab.scroll_by(css("#picture-mix"), 0.0, -5000.0)
  tab
}

// Scrolls as near as the page can to having this slider just above the foot of the window.
fn bring_into_view(tab: BrowserTab, slider: Str, height: Int) {
  tab.scroll_by(css("#picture-mix"), 0.0, tab.bounding_box(slider).y - F64(height - 90))
}

test "a swipe up from Variety's track only scrolls, and the right mix still scores 100" {
  tab = open_right_mix(390, 664)
  grains = grains_of_mix(tab)
  stroke(tab, (300.0, place_of(tab, "Variety", 3).1), [(0.0, -120.0)])
  expect scrolled(tab) > 60.0
  expect tab.value("Variety") == "3" and grains_of_mix(tab) == grains
  tab.tap("Sieve both")
  expect tab.texts(css(".total")) == ["100"]
}

test "a tap or a sideways drag sets that dial alone, and doesn't scroll" {
  tab = open_right_mix(390, 664)
  grains = grains_of_mix(tab)
  (tapped, dropped) = (place_of(tab, "Variety", 17), place_of(tab, "Variety", 13))
  stroke(tab, tapped, [])
  expect notches(tab) == ["16", "17", "3", "4", "13"] and grains_of_mix(tab) != grains
  stroke(tab, tapped, [(dropped.0 - tapped.0, 0.0)])
  expect notches(tab) == ["16", "13", "3", "4", "13"] and scrolled(tab) == 0.0
}

fn between(edit rng: random.Rng, low: Int, high: Int) -> F64 { F64(rng.between(low, high)) }

// A swipe may start with a wobble, slant as far as the diagonal, and wander off sideways later.
fn draw_swipe(edit rng: random.Rng, down: F64) -> List<(F64, F64)> {
  slant = between(edit rng, -2, 2) / 2.0
  match rng.below(3) {
    0 => [(slant * down, down)]
    1 => [(between(edit rng, -6, 6), 0.0), (0.0, down)]
    else => [(0.0, down), (between(edit rng, -30, 30), 0.0)]
  }
}

test "no swipe up or down, from any part of any dial, changes a dial or a grain" {
  set_time_limit(120s)
  (width, height, is_practice) = each((390, 664, false), (844, 340, false), (390, 740, true))
  tab = open_right_mix(width, height)
  if is_practice {
    for button in ["Sieve both", "Practice"] { tab.click(button) }
  }

  var rng = random.new(height)
  (dials, grains) = (notches(tab), grains_of_mix(tab))
  for slider in sliders {
    for notch in [notch_of(tab, slider), rng.below(21), rng.below(21)] {
      bring_into_view(tab, slider, height)
      (x, y) = place_of(tab, slider, notch)
      down = between(edit rng, 32, 64) * (if rng.below(2) == 0 { 1.0 } else { -1.0 })
      before = scrolled(tab)
      room_below = tab.bounding_box(css("html")).height - F64(height) - before
      stroke(tab, (x, y + between(edit rng, -12, 12)), draw_swipe(edit rng, down))
      expect notches(tab) == dials
      if (if down > 0.0 { before } else { room_below }) >= 1.0 {
        expect (before - scrolled(tab)) * down > 0.0
      }
    }

    expect grains_of_mix(tab) == grains
  }
}

test "every tap and sideways drag sets its own slider to the notch under the finger, and no other" {
  set_time_limit(120s)
  (width, height) = each((390, 664), (844, 340))
  tab = open_right_mix(width, height)
  var rng = random.new(height)
  for i, slider in sliders {
    bring_into_view(tab, slider, height)
    var dials = notches(tab)
    before = scrolled(tab)

    // These stay on the slider's own side of the blend's other thumb.
    for (step, is_drag) in [(2, false), (-2, true), (2, true), (-2, false)] {
      notch = notch_of(tab, slider)
      (from, to) = (place_of(tab, slider, notch), place_of(tab, slider, notch + step))
      if is_drag {
        stroke(tab, from, [
          (to.0 - from.0, between(edit rng, -12, 12)),
          (0.0, between(edit rng, -60, 60)),
        ])
      } else {
        stroke(tab, to, [(between(edit rng, -3, 3), between(edit rng, -8, 8))])
      }

      dials[i] = "{notch + step}"
      expect notches(tab) == dials and scrolled(tab) == before
    }
  }

  // The thumbs are back where they began, and so is the recipe that's poured.
  tab.click("Sieve both")
  expect tab.texts(css(".total")) == ["100"]
}

test "a touch that's interrupted changes nothing, and the keys and the mouse work after it" {
  tab = open_right_mix(390, 664)
  grains = grains_of_mix(tab)
  tab.finger_down("Grain size", 40.0, 14.0)
  expect tab.value("Grain size") == "16"
  tab.cancel_touch()
  expect tab.value("Grain size") == "16" and grains_of_mix(tab) == grains
  tab.press_in("Grain size", "right")
  expect tab.value("Grain size") == "17"
  tab.point_at("Grain size", 10.0, 14.0)
  tab.pointer_down()
  expect tab.value("Grain size") == "0"
}

test "a touch that the browser takes for a scroll changes nothing, however short it is" {
  tab = open_right_mix(390, 664)
  tab.finger_down("Grain size", 40.0, 14.0)
  tab.fire_event("Grain size", "pointercancel")
  tab.finger_up()
  expect tab.value("Grain size") == "16"
}

test "two fingers on two dials are judged apart" {
  tab = open_right_mix(390, 664)
  width = tab.bounding_box("Variety").width
  tab.finger_down("Grain size", width / 2.0, 14.0)
  tab.finger_move("Grain size", width / 4.0, 14.0)
  tab.finger_down("Variety", width / 2.0, 14.0, finger: 2)
  tab.finger_move("Variety", width / 2.0, -40.0, finger: 2)
  tab.finger_move("Grain size", 10.0, 14.0)
  tab.finger_up(finger: 2)
  tab.finger_down("Roundness", width - 10.0, 14.0, finger: 2)
  tab.finger_up(finger: 2)
  tab.finger_up()
  expect notches(tab) == ["0", "3", "20", "4", "13"]
}

test "a finger can drag the blend to all coral" {
  tab = open_by_touch(390, 844)
  glimpse(tab)
  for (thumb, notch) in [("Where rock begins", 13), ("Where coral ends", 7)] {
    from = place_of(tab, thumb, notch)
    stroke(tab, from, [(385.0 - from.0, 0.0)])
  }

  expect tab.texts(css(".swatch")) == ["Coral 100%", "Shell 0%", "Rock 0%"]
}

test "whichever slider has the focus, one quick drag takes a thumb to the other, or to its end" {
  set_time_limit(120s)
  focused = each("Grain size", "Where coral ends", "Where rock begins")
  tab = open_by_touch(390, 844)
  glimpse(tab)
  for (thumb, to, cuts) in [
    ("Where coral ends", 385.0, (13, 13)),
    ("Where coral ends", 5.0, (0, 13)),
    ("Where rock begins", 5.0, (0, 0)),
    ("Where rock begins", 385.0, (0, 20)),
  ] {
    tab.focus(focused)
    from = place_of(tab, thumb, notch_of(tab, thumb))
    stroke(tab, from, [(to - from.0, 0.0)])
    expect (notch_of(tab, "Where coral ends"), notch_of(tab, "Where rock begins")) == cuts
  }
}

test "a tap between the blend's thumbs moves the nearer one, whichever was dragged last" {
  tab = open_by_touch(390, 844)
  glimpse(tab)
  stroke(tab, place_of(tab, "Where coral ends", 7), [(-120.0, 0.0)])
  stroke(tab, place_of(tab, "Where rock begins", 10), [])
  expect notches(tab)[3..] == ["0", "10"]
}
