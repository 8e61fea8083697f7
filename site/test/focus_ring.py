#!/usr/bin/env python3
"""A dial's focus ring has to be drawn on all four sides of its thumb, even at the ends of the dial.
A page test can only read a canvas's pixels, so this one takes pictures of the window."""
import json

from chromium import open_tab

DIALS = ["Grain size", "Variety", "Roundness", "Where coral ends", "Where rock begins"]

# The ring is what changes when the dial loses the focus. This counts its pixels beyond each side of
# the thumb, which is 20 by 26.
RING = """async (pictures) => {
  const [focused, plain] = await Promise.all(pictures.map(async (png) => {
    const bytes = Uint8Array.from(atob(png), (it) => it.charCodeAt(0))
    const picture = await createImageBitmap(new Blob([bytes]))
    const pen = new OffscreenCanvas(picture.width, picture.height).getContext('2d')
    pen.drawImage(picture, 0, 0)
    return pen
  }))
  const box = dial.getBoundingClientRect()
  const share = (dial.value - dial.min) / Math.max(dial.max - dial.min, 1)
  const [x, y] = [box.left + 10 + share * (box.width - 20), box.top + box.height / 2]
  const count = (dx, dy, edge) => [1, 2, 3, 4, 5].filter((beyond) => {
    const at = [x + dx * (edge + beyond), y + dy * (edge + beyond)]
    const [before, after] = [focused, plain].map((pen) => pen.getImageData(...at, 1, 1).data)
    return before.some((level, i) => Math.abs(level - after[i]) > 20)
  }).length
  return { left: count(-1, 0, 10), right: count(1, 0, 10), top: count(0, -1, 13), bottom: count(0, 1, 13) }
}"""


def ring_sides(tab):
    focused = tab.call("Page.captureScreenshot", optimizeForSpeed=True)["data"]
    tab.run("window.dial = document.activeElement; dial.blur()")
    plain = tab.call("Page.captureScreenshot", optimizeForSpeed=True)["data"]
    tab.run("dial.focus({ preventScroll: true })")
    return tab.run(f"({RING})({json.dumps([focused, plain])})")


def expect_whole_rings(tab, where):
    """Starts on the first dial. Three of them are turned to an end first."""
    for dial, key in zip(DIALS, ["Home", "End", None, None, "End"]):
        if key:
            tab.press(key)
        assert tab.run("document.activeElement.ariaLabel ?? document.activeElement.labels[0].textContent") == dial
        sides = ring_sides(tab)
        assert min(sides.values()) >= 2, f"{where}, the ring of {dial} is cut off: {sides}"
        tab.press("Tab")


with open_tab() as tab:
    tab.call("Emulation.setFocusEmulationEnabled", enabled=True)
    for window in [(390, 740), (844, 340), (1280, 800)]:
        tab.resize(*window)
        tab.start_game()
        tab.click("Let the wave draw back")
        tab.click("Seen enough")
        expect_whole_rings(tab, f"in the walk at {window}")
        tab.click("Sieve both")
        tab.click("Practice")
        expect_whole_rings(tab, f"in practice at {window}")
