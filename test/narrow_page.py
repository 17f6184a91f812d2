#!/usr/bin/env python3
"""Opens the built app in Chromium with the widest names that it allows, and checks that it fits the
window. The scenes have no layout, so they can't tell."""
import app
import chromium


def check_run_form(tab):
    upper, lower = "W" * 16, "M" * 16
    legs = [{"id": 1, "length": 40, "manhole": lower}]
    street = app.call("streets/add", typed={"name": "Mill Lane", "top_manhole": upper, "legs": legs})
    tab.set_device(320)
    tab.open(f"{app.URL}/streets/{street}/new-run?pipe={upper}", ".preview .bar")
    excess = tab.evaluate("document.documentElement.scrollWidth - document.documentElement.clientWidth")
    assert excess == 0, f"the run form is {excess} px too wide"
    left, right = tab.boxes(".preview .manhole")
    assert 0 <= left.left and right.right <= 320, "a manhole is off the screen"


with chromium.open_tab() as tab, app.running():
    tab.set_cookies(app.cookies, app.URL)
    check_run_form(tab)
