#!/usr/bin/env python3
"""A phone's address bar slides away as the page is scrolled down to the dials. Size is judged by eye,
so that mustn't change how large the sand is shown."""
from chromium import open_tab

BAR_HEIGHT = 56


def set_bar(tab, width, height, is_shown):
    """`height` is what's left for the page while the bar is shown."""
    gained = 0 if is_shown else BAR_HEIGHT
    tab.resize(width, height + gained)
    tab.call("Emulation.setSmallViewportHeightDifferenceOverride", difference=gained)
    tab.wait_for_frames()


def loupe_width(tab, side):
    return tab.run(f"document.getElementById('picture-{side}').getBoundingClientRect().width")


with open_tab() as tab:
    set_bar(tab, 412, 783, is_shown=True)
    tab.start_game()
    tab.click("Let the wave draw back")
    seen_at = loupe_width(tab, "beach")
    tab.click("Seen enough")
    set_bar(tab, 412, 783, is_shown=False)
    mixed_at = loupe_width(tab, "mix")
    assert mixed_at == seen_at > 0, f"seen {seen_at} px wide, and mixed {mixed_at} px wide"
