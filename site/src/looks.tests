// The two looks at a beach: their timer, and the wave that hides the beach outside them.
import test_tabs { TestColor, css, open_tab, role, wait }
import ./canvas_helpers { shows_sand }
import ./helpers { open_game }

with test_tabs

test "the wave covers the beach except during a look, when it covers the mix" {
  tab = open_game()
  (beach, mix) = (css("#picture-beach"), css("#picture-mix"))
  expect not shows_sand(tab, beach) and shows_sand(tab, mix)
  tab.click("Let the wave draw back")
  expect shows_sand(tab, beach) and not shows_sand(tab, mix)
  expect tab.is_disabled("Grain size") and tab.is_disabled("Where coral ends")
  tab.click("Seen enough")
  expect not shows_sand(tab, beach) and shows_sand(tab, mix)
  expect tab.is_focused("Grain size")
}

test "the first look lasts eight seconds, the second four, and there's no third" {
  tab = open_game()
  tab.click("Let the wave draw back")
  expect tab.texts(role(:timer)) == ["8 s"]
  wait(7.6s)
  expect tab.texts(role(:timer)) == ["1 s"]
  wait(1s)
  tab.click("One more look")
  wait(3.6s)
  expect tab.texts(role(:timer)) == ["1 s"]
  wait(1s)
  expect tab.is_disabled("No looks left")
}

test "the wave comes back when each look runs out, and stays until the beach is sieved" {
  set_time_limit(120s)
  tab = open_game()
  (beach, mix) = (css("#picture-beach"), css("#picture-mix"))
  for (button, time) in [("Let the wave draw back", 8s), ("One more look", 4s)] {
    tab.click(button)
    expect shows_sand(tab, beach)
    wait(time)
    expect not shows_sand(tab, beach) and shows_sand(tab, mix)
  }

  tab.type("Grain size", "3")
  expect not shows_sand(tab, beach)
}

// With reduced motion the water is still, so only the sand could make two pictures of it differ.
fn covered_beach(beach_seed: Int) -> List<TestColor> {
  tab = open_tab("/?seed={beach_seed}")
  tab.set_frame_rate(5)
  tab.set_reduced_motion(true)
  tab.click("Let the wave draw back")
  expect shows_sand(tab, css("#picture-beach"))
  tab.click("Seen enough")
  wait(1s)
  step = tab.bounding_box(css("#picture-beach")).width / 20.0
  List.filled_by(400, i => {
    tab.color_at(css("#picture-beach"), step * (F64(i % 20) + 0.5), step * (F64(i / 20) + 0.5))
  })
}

test "nothing of a beach shows through the wave" {
  set_time_limit(120s)
  expect covered_beach(7) == covered_beach(8)
}

test "a look isn't used up while the tab is hidden" {
  tab = open_game()
  tab.click("Let the wave draw back")
  wait(2.5s)
  tab.hide()
  wait(1m)
  tab.show()
  wait(200ms)
  expect tab.texts(role(:timer)) == ["6 s"]
}

test "without a timer, a look lasts until it's ended" {
  tab = open_game()
  tab.click("Look without a timer")
  tab.click("Let the wave draw back")
  wait(12s)
  expect tab.count(role(:timer)) == 0
  tab.click("Seen enough")
  expect tab.is_visible("Now mix it from memory")
}
