#!/usr/bin/env python3
"""Two fingers can turn two dials before the page is next drawn, and neither turn may be lost. A page
test can't do that, since it lets the page draw after every step."""
from chromium import open_tab

TURN_BOTH = """(size, variety) => {
  for (const [id, notch] of [['dial-size', size], ['dial-variety', variety]]) {
    const dial = document.getElementById(id)
    dial.value = notch
    dial.dispatchEvent(new Event('input', { bubbles: true }))
  }
}"""


def expect_grains_after_turning(tab, size, variety, count):
    tab.run(f"({TURN_BOTH})({size}, {variety})")
    tab.wait_for_frames()
    label = tab.run("document.getElementById('picture-mix').ariaLabel")
    assert label == f"Your mix: {count} grains under the loupe", label


with open_tab() as tab:
    tab.start_game()
    tab.click("Let the wave draw back")
    tab.click("Seen enough")
    expect_grains_after_turning(tab, 16, 3, 108)
    tab.click("Sieve both")
    tab.click("Practice")
    expect_grains_after_turning(tab, 0, 0, 513)
