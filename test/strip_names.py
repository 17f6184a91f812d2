#!/usr/bin/env python3
"""Opens the summary in Chromium, and checks that the street's strip shows each name whole or not at
all, that pressing a pipe goes to its row, and that a ring has a reference on one line. The scenes
have no layout, so they can't tell."""
import itertools

import app
import chromium

DEVICES = [{"width": 320}, {"width": 390}, {"width": 641}, {"width": 1200}, {"width": 760, "media": "print"}]
SAMPLE_LENGTHS = [42, 56.5, 64, 38.5, 51, 27.5]
REFERENCES = [f"SJ849741{number:02}" for number in range(1, 52)]

# Each has its names, its lengths, and the places of the other names that a desktop has room for.
# The sample's first pipe is too short for two references.
STREETS = [
    (REFERENCES[:7], SAMPLE_LENGTHS, [2, 3, 4, 5]),
    ([f"MH{number}" for number in range(1, 8)], SAMPLE_LENGTHS, [1, 2, 3, 4, 5]),
    (REFERENCES, [20] * 50, []),
    (REFERENCES[:6], [0.1, 30, 1000, 0.1, 0.1], [3]),
    (["W" * 16, "B", "C", "M" * 16], [10, 100, 10], [2]),
    (["\u2e3b" * 16, "B", "\ufdfd" * 16], [40, 40], []),
]

# The text and the box of each name that's drawn, and whether all of its text is inside that box.
SHOWN = """[...document.querySelectorAll('.names b')].filter(it => it.checkVisibility()).map(it => {
    const box = it.getBoundingClientRect()
    return [it.textContent, [box.left, box.top, box.right, box.bottom], it.scrollWidth <= it.clientWidth]
})"""

# How many lines each ring's name takes, or 0 if it spills out of the ring.
RING_LINES = """[...document.querySelectorAll('.manhole')].map(it => {
    const name = document.createRange()
    name.selectNodeContents(it)
    return it.scrollWidth <= it.clientWidth ? name.getClientRects().length : 0
})"""


def check_names(tab, names, with_room):
    shown = [(name, chromium.Box(*edges), is_whole) for name, edges, is_whole in tab.evaluate(SHOWN)]
    texts, strip, bars = [name for name, _, _ in shown], tab.box(".strip"), tab.boxes(".strip .bar")
    assert texts[0] == names[0] and texts[-1] == names[-1], texts
    assert all(names[place] in texts for place in with_room), texts
    for name, box, is_whole in shown:
        assert is_whole and strip.left <= box.left and box.right <= strip.right, f"{name} is cut short"
        assert box.bottom <= bars[0].top, f"{name} covers a pipe"
    for name, box, _ in shown[1:-1]:
        bar = bars[names.index(name) - 1]
        assert bar.left <= box.left and box.right <= bar.right, f"{name} has left its pipe"
    for (name, box, _), (later, other, _) in itertools.combinations(shown, 2):
        assert box.right <= other.left or box.bottom <= other.top, f"{name} overlaps {later}"


def check_third_pipe(tab, width, address):
    tab.set_device(width, height=700)
    tab.open(address, ".pipes")
    assert "The longest gap is 64.0\u00a0m long" in tab.evaluate("document.querySelector('.standfirst').textContent")
    tab.evaluate("document.querySelector('.strip').scrollIntoView({ behavior: 'instant' })")
    bar = tab.boxes(".strip .bar")[2]
    for kind in ["mousePressed", "mouseReleased"]:
        tab.send("Input.dispatchMouseEvent", type=kind, x=bar.x_at(0.5), y=bar.top + 5, button="left", clickCount=1)
    tab.wait_until("Math.abs(document.querySelector('.pipes > :nth-child(3)').getBoundingClientRect().top) < 30")


def check_rings(tab, street, names):
    for old, name in zip(app.call("manholes/choices", street_id=street)["manholes"], names, strict=True):
        app.call("manholes/rename", street_id=street, manhole=old["name"], version=old["version"], name=name)
    tab.open(f"{app.URL}/streets/{street}", ".pipes")
    for width in [320, 390, 430, 641, 896, 1200]:
        tab.set_device(width)
        assert tab.evaluate("document.documentElement.scrollWidth <= document.documentElement.clientWidth"), width
        lines = tab.evaluate(RING_LINES)
        assert width < 390 or lines == [1] * 12, f"at {width} px, the rings of {names[0]} take {lines} lines"


with chromium.open_tab() as tab, app.running():
    tab.set_cookies(app.cookies, app.URL)
    streets = [app.add_street(f"Street {number}", names, lengths) for number, (names, lengths, _) in enumerate(STREETS)]
    addresses = [f"{app.URL}/streets/{street}" for street in streets]
    for address, (names, _, with_room) in zip(addresses, STREETS):
        tab.open(address, ".names")
        for device in DEVICES:
            print(f"Checking {names[0]} to {names[-1]} on {device}.", flush=True)
            tab.set_device(**device)
            check_names(tab, names, with_room if device["width"] == 1200 else [])

    for width in [320, 390, 1200]:
        check_third_pipe(tab, width, addresses[0])

    # A grid reference with a W in it is the widest.
    sample = app.call("streets/load_sample")
    for letters in ["SJ", "NW"]:
        check_rings(tab, sample, [name.replace("SJ", letters) for name in REFERENCES[:7]])
