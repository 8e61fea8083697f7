#!/usr/bin/env python3
"""A desktop's scroll bar takes up room, and a page may need one for the mixing and not for a look.
Size is judged by eye, so that mustn't change how large the sand is shown. A page test's window has
no such bar."""
import itertools

from chromium import open_tab

# These take in both sides of each size at which style.css changes the layout.
WIDTHS = [320, 420, 543, 544, 640, 641, 760, 880, 992, 993, 1280, 1920]
HEIGHTS = [300, 400, 480, 560, 640, 641, 740, 840, 940, 1080]

SET_RIGHT_MIX = """(async () => {
  for (const [i, notch] of [16, 3, 3, 4, 13].entries()) {
    const dial = document.querySelectorAll('.dials input')[i]
    dial.value = notch
    dial.dispatchEvent(new Event('input', { bubbles: true }))
    await new Promise(requestAnimationFrame)
  }
})()"""


def play_a_beach(tab, width, height):
    tab.resize(width, height, is_mobile=False)
    tab.start_game()
    widths, bars = [], []
    for look in ["Let the wave draw back", "One more look"]:
        for button, side in [(look, "beach"), ("Seen enough", "mix")]:
            tab.click(button)
            loupe, room = tab.loupe(side), tab.run("document.documentElement.clientWidth")
            assert 0 <= loupe["left"] < loupe["right"] <= room, (width, height, button, loupe)
            assert 0 <= loupe["top"] < loupe["bottom"] <= height, (width, height, button, loupe)
            widths.append(loupe["width"])
            bars.append(width - room)

    assert max(bars) > 0, f"at {width} by {height}, no scroll bar took up room"
    assert len(set(widths)) == 1, f"at {width} by {height}, the loupes were {widths} px wide"
    tab.run(SET_RIGHT_MIX)
    tab.click("Sieve both")
    assert tab.run("document.querySelector('.total').textContent") == "100"


def loupe_widths(tab, side, is_mobile):
    widths = {}
    for window in itertools.product(WIDTHS, HEIGHTS):
        tab.resize(*window, is_mobile)
        widths[window] = tab.loupe(side)["width"]
    return widths


def expect_one_width_in_every_window(tab, is_mobile):
    tab.start_game()
    stages = []
    for look in ["Let the wave draw back", "One more look"]:
        for button, side in [(look, "beach"), ("Seen enough", "mix")]:
            tab.click(button)
            stages.append(loupe_widths(tab, side, is_mobile))

    by_window = {window: [stage[window] for stage in stages] for window in stages[0]}
    wrong = {window: widths for window, widths in by_window.items() if not min(widths) == max(widths) > 0}
    assert not wrong, f"in {len(wrong)} windows, the loupe changed its width: {wrong}"


with open_tab() as tab:
    for is_mobile in [True, False]:
        expect_one_width_in_every_window(tab, is_mobile)
    for window in [(683, 625), (600, 450), (560, 450), (500, 970), (960, 945)]:
        play_a_beach(tab, *window)
