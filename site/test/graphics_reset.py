#!/usr/bin/env python3
"""When its graphics process restarts, a browser wipes every canvas and resets its pen. Whenever in a
walk that happens, every picture has to come back as it was, and so do those that follow."""
from chromium import open_tab

# This also finds the canvases that aren't on the page, such as the sheets of sprites.
TRACK = """window.canvases = new Set()
const getContext = HTMLCanvasElement.prototype.getContext
HTMLCanvasElement.prototype.getContext = function (...options) {
  canvases.add(this)
  return getContext.apply(this, options)
}"""

# This is what the HTML standard says that a canvas goes through.
WIPE = """{
  const lost = [...canvases]
  for (const canvas of lost) canvas.dispatchEvent(new Event('contextlost'))
  for (const canvas of lost) canvas.getContext('2d').reset()
  for (const canvas of lost) canvas.dispatchEvent(new Event('contextrestored'))
}"""

PICTURES = "[...document.querySelectorAll('canvas')].map(it => [it.ariaLabel, it.toDataURL()])"

BEACH = ["Let the wave draw back", "Seen enough", "Sieve both"]
PRACTICE = ["Practice", "Check this try", "Back"]
PRESSES = BEACH + ["By ingredient"] + PRACTICE + ["Loupes"] + 4 * (["Next beach"] + BEACH) + ["Open the logbook"]


def expect_pictures(tab, expected, when):
    pictures = tab.run(PICTURES)
    assert len(pictures) == len(expected) >= 2, when
    wrong = [label for (label, pixels), (_, right) in zip(pictures, expected) if pixels != right]
    assert not wrong, f"{when}, these differ from an undisturbed walk's: {wrong}"


with open_tab() as tab:
    tab.call("Page.addScriptToEvaluateOnNewDocument", source=TRACK)
    tab.resize(1280, 720)
    tab.start_game()
    undisturbed = []
    for label in PRESSES:
        tab.click(label)
        undisturbed.append(tab.run(PICTURES))

    tab.start_game()
    for label, expected in zip(PRESSES, undisturbed):
        tab.click(label)
        expect_pictures(tab, expected, f'after "{label}"')
        tab.run(WIPE)
        tab.wait_for_frames()
        expect_pictures(tab, expected, f'after "{label}" and a wipe')
