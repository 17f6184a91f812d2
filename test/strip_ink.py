#!/usr/bin/env python3
"""Reads the pixels of the street's strip in Chromium. It may be pale only where pipe is unseen, and
every gap has to show."""
import random

import app
import chromium

MILL_LANE = [42, 56.5, 64, 38.5, 51, 2, 25.5]
MANHOLES = [f"MH{number}" for number in range(1, 52)]


def pale_pixels(tab):
    """Where the strip's bars are pale, along their top and above any words."""
    tab.photograph()
    bars = tab.boxes(".strip .bar")
    row = tab.row(bars[0].top + 2)
    return [x for x in range(round(bars[0].left), round(bars[-1].right)) if min(row[x]) > 190]


def check_short_pipes(tab, name, lengths):
    street = app.add_street(name, MANHOLES, lengths)
    for n, length in enumerate(lengths):
        app.log_run(street, MANHOLES[n], MANHOLES[n + 1], length, "far_manhole")
    tab.open(f"{app.URL}/streets/{street}", ".strip")
    assert tab.evaluate("document.querySelector('h1').textContent") == f"All 279.5 m of {name} has been seen"
    for width in [320, 390, 1200]:
        tab.set_device(width, 900)
        assert not pale_pixels(tab), f"the ink of {name} is broken at {width} px: {pale_pixels(tab)}"

    # At this scale, edges fall between pixels and are smoothed.
    scale = 2.625
    tab.send("Emulation.setDeviceMetricsOverride", width=390, height=900, deviceScaleFactor=scale, mobile=False)
    tab.photograph()
    first, *_, last = tab.boxes(".strip .bar")
    row = tab.row((first.top + 2) * scale)[round((first.left + 1) * scale):round((last.right - 1) * scale)]
    assert max(map(max, row)) < 60, f"the ink of {name} has a seam: {set(row)}"
    return street


def check_real_gap(tab, street):
    app.call("runs/withdraw", street_id=street, id=app.call("runs/list", street_id=street)[5]["id"])
    tab.open(f"{app.URL}/streets/{street}", ".strip .gap")
    headline = tab.evaluate("document.querySelector('h1').textContent")
    assert headline == "2.0 m of Mill Lane remains unseen, all of it between MH6 and MH7", headline
    for width in [320, 390, 1200]:
        tab.set_device(width, 900)
        pipe, pale = tab.boxes(".strip .bar")[5], pale_pixels(tab)
        expected = range(round(min(pipe.left, pipe.right - 3)), round(pipe.right))
        assert pale == list(expected), f"at {width} px the gap is at {pale}, and its pipe at {pipe}"


def draw_street(chance, number):
    """Adds a street of long and short pipes, and returns it with its gaps, as shares of their pipes."""
    tenths = [chance.choice([1, 5, 20, chance.randint(1, 100), chance.randint(100, 1500)]) for _ in range(chance.randint(1, 50))]
    street, gaps = app.add_street(f"Street {number}", MANHOLES, [it / 10 for it in tenths]), []
    for n, length in enumerate(tenths):
        down = chance.randint(0, length)
        up = chance.choices([length - down, length, chance.randint(0, length)], [4, 1, number % 3])[0]
        app.log_run(street, MANHOLES[n], MANHOLES[n + 1], down / 10, "roots")
        app.log_run(street, MANHOLES[n + 1], MANHOLES[n], up / 10, "roots")
        if down + up < length:
            gaps.append((n, down / length, 1 - up / length))
    return street, gaps


def check_drawn_street(tab, chance, number):
    street, gaps = draw_street(chance, number)
    tab.open(f"{app.URL}/streets/{street}", ".strip")
    gap_color = tab.color_of(".key .gap", "backgroundColor")
    for width in [chance.randint(320, 640) for _ in range(4)] + [chance.randint(641, 1300) for _ in range(4)]:
        tab.set_device(width, 900)
        pale, bars = pale_pixels(tab), tab.boxes(".strip .bar")

        # A gap may be widened to 3 px, to either side, and its edges are rounded to pixels.
        edges = [(bars[n].x_at(start), bars[n].x_at(end)) for n, start, end in gaps]
        places = [range(round(min(left, right - 3)) - 1, round(max(right, left + 3)) + 1) for left, right in edges]
        stray = [x for x in pale if not any(x in place for place in places)]
        assert not stray, f"street {number} is pale where it was seen, at {width} px: {stray}"

        # One at the top of the street may be widened beyond the bars, onto the first shaft.
        row = tab.row(bars[0].top + 2)
        for place, (left, right) in zip(places, edges):
            shown = [x for x in place if row[x] == gap_color]
            assert len(shown) >= max(2, right - left - 2), f"street {number} hides its gap at {left} of {width} px"


with chromium.open_tab() as tab, app.running():
    tab.set_cookies(app.cookies, app.URL)
    check_real_gap(tab, check_short_pipes(tab, "Mill Lane", MILL_LANE))
    check_short_pipes(tab, "Mill Road", MILL_LANE[:5] + [0.5, 0.5, 26.5])

    # Street 40 starts with a tiny gap, and in each after it a band's rounded edge falls a pixel short.
    for number in [*range(9), 40, 50, 88, 115]:
        check_drawn_street(tab, random.Random(number), number)
