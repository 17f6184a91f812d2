#!/usr/bin/env python3
"""Reads the pixels of the street's strip in Chromium. It may be pale only where pipe is unseen, and
every gap has to show."""
import app
import chromium

MILL_LANE = [42, 56.5, 64, 38.5, 51, 2, 25.5]


def add_street(name, lengths):
    legs = [{"id": n, "length": length, "manhole": f"MH{n + 2}"} for n, length in enumerate(lengths)]
    return app.call("streets/add", typed={"name": name, "top_manhole": "MH1", "legs": legs})


def log(street, start, toward, distance, stop):
    report = {"from": f"MH{start}", "toward": f"MH{toward}", "distance": distance, "stop": stop}
    app.call("runs/log", street_id=street, report=report)


def pale_pixels(tab):
    """Where the strip's bars are pale, along their top and above any words."""
    tab.photograph()
    bars = tab.boxes(".strip .bar")
    row = tab.row(bars[0].top + 2)
    return [x for x in range(round(bars[0].left), round(bars[-1].right)) if min(row[x]) > 190]


def check_short_pipes(tab, name, lengths):
    street = add_street(name, lengths)
    for n, length in enumerate(lengths):
        log(street, n + 1, n + 2, length, "far_manhole")
    tab.open(f"{app.URL}/streets/{street}", ".strip")
    assert tab.evaluate("document.querySelector('h1').textContent") == f"All 279.5 m of {name} has been seen"
    for width in [320, 390, 1200]:
        tab.set_device(width, 900)
        assert not pale_pixels(tab), f"the ink of {name} is broken at {width} px: {pale_pixels(tab)}"
    return street


def check_real_gap(tab, street):
    app.call("runs/withdraw", street_id=street, id=app.call("runs/list", street_id=street)[5]["id"])
    tab.open(f"{app.URL}/streets/{street}", ".strip .gap")
    headline = tab.evaluate("document.querySelector('h1').textContent")
    assert headline == "2.0 m of Mill Lane remains unseen, all of it between MH6 and MH7", headline
    for width in [320, 390, 1200]:
        tab.set_device(width, 900)
        pipe, pale = tab.boxes(".strip .bar")[5], pale_pixels(tab)
        expected = range(round(min(pipe.left, pipe.right - 3)), round(pipe.right))
        assert pale == list(expected), f"at {width} px the gap is at {pale}, and its pipe at {pipe}"


with chromium.open_tab() as tab, app.running():
    tab.set_cookies(app.cookies, app.URL)
    check_real_gap(tab, check_short_pipes(tab, "Mill Lane", MILL_LANE))
    check_short_pipes(tab, "Mill Road", MILL_LANE[:5] + [0.5, 0.5, 26.5])
