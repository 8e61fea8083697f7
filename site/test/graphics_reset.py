#!/usr/bin/env python3
"""When its graphics process restarts, a browser wipes every canvas and resets its pen."""
from chromium import open_tab

# This is what the HTML standard says that a canvas goes through.
WIPE = """for (const canvas of document.querySelectorAll('canvas')) {
  canvas.dispatchEvent(new Event('contextlost'))
  canvas.getContext('2d').reset()
  canvas.dispatchEvent(new Event('contextrestored'))
}"""

MIX = "document.getElementById('picture-mix').toDataURL()"

with open_tab() as tab:
    tab.resize(1280, 720)
    tab.start_game()
    before = tab.run(MIX)
    tab.run(WIPE)
    tab.wait_for_frames()
    assert tab.run(MIX) == before, "the mix isn't as it was"
