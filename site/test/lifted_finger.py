#!/usr/bin/env python3
"""A finger can be lifted far from where it landed with no touchmove in between, and that's no tap.
A page test's finger always reports its moves."""
from chromium import open_tab


def variety_after_lifting(tab, distance):
    dial = tab.run("document.getElementById('dial-variety').getBoundingClientRect().toJSON()")
    x, y = dial["right"] - 10, dial["top"] + 14
    tab.call("Input.dispatchTouchEvent", type="touchStart", touchPoints=[{"x": x, "y": y}])
    tab.call("Input.dispatchTouchEvent", type="touchEnd", touchPoints=[{"x": x, "y": y - distance}])
    tab.wait_for_frames()
    return tab.run("document.getElementById('dial-variety').value")


with open_tab() as tab:
    tab.resize(390, 844)
    tab.call("Emulation.setTouchEmulationEnabled", enabled=True)
    tab.start_game()
    tab.click("Let the wave draw back")
    tab.click("Seen enough")
    assert variety_after_lifting(tab, 16) == "10"
    assert variety_after_lifting(tab, 14) == "20"
