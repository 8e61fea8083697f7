#!/usr/bin/env python3
"""A phone's address bar slides away as the page is scrolled down to the dials. Size is judged by eye,
so that mustn't change how large the sand is shown."""
from chromium import open_tab

BAR_HEIGHT = 56

# Phones and tablets, upright and on their sides.
WINDOWS = [
    (375, 553), (360, 700), (412, 783), (430, 840), (600, 880), (768, 950), (1024, 1290),
    (667, 320), (915, 356), (960, 540), (1024, 690), (1180, 720), (1366, 800),
]


def set_bar(tab, width, height, is_shown):
    """`height` is what's left for the page while the bar is shown."""
    gained = 0 if is_shown else BAR_HEIGHT
    tab.resize(width, height + gained)
    tab.call("Emulation.setSmallViewportHeightDifferenceOverride", difference=gained)
    tab.wait_for_frames()


with open_tab() as tab:
    tab.start_game()
    tab.click("Let the wave draw back")
    seen_at = {}
    for window in WINDOWS:
        set_bar(tab, *window, is_shown=True)
        seen_at[window] = tab.loupe("beach")["width"]

    tab.click("Seen enough")
    wrong = []
    for window in WINDOWS:
        for is_shown in [True, False]:
            set_bar(tab, *window, is_shown)
            mixed_at = tab.loupe("mix")["width"]
            if not mixed_at == seen_at[window] > 0:
                wrong.append(f"{window}: seen {seen_at[window]} px wide, and mixed {mixed_at}")

    assert not wrong, wrong
