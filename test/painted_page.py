#!/usr/bin/env python3
"""Opens the built app in Chromium, and compares the pixels of its drawings with answers worked out
by hand. The scenes only see where the page asks for things to go, and not what its styles do."""
import app
import chromium

DEVICES = [
    {"width": 1200},
    {"width": 390},
    {"width": 1200, "scheme": "dark"},
    {"width": 760, "media": "print"},
    # These are the ways in which a browser replaces a page's colors with its own.
    {"width": 1200, "forced_colors": "active"},
    {"width": 1200, "forced_colors": "active", "scheme": "dark"},
    {"width": 390, "scheme": "dark", "darkens_sites": True},
]

MILL_LANE = [40, 50, 60]
RUNS = [
    ("A", "B", 10, "roots"), ("B", "A", 8, "collapse"),
    ("B", "C", 30, "grease"), ("C", "B", 35, "equipment"),
    ("C", "D", 0, "water"), ("D", "C", 0, "debris"),
]

# For each pipe, in meters from its upper manhole.
STRETCHES = [
    [(0, 10, "ink"), (10, 32, "pale"), (32, 40, "ink")],
    [(0, 15, "ink"), (15, 30, "hatched"), (30, 50, "ink")],
    [(0, 60, "pale")],
]
MARKS = [
    {"above": (10, "red"), "below": (32, "red")},
    {"above": (15, "gray"), "below": (30, "gray")},
    {"above": (0, "red"), "below": (60, "red")},
]

# Each pipe has a gap of 0.1 m: at its lower manhole, at its upper one, and in its middle.
LONG_ROAD = [1000, 1000, 1000]
NEAR_MISSES = [
    ("A", "B", 999.9, "roots"), ("C", "B", 999.9, "roots"),
    ("C", "D", 500, "roots"), ("D", "C", 499.9, "roots"),
]

# In each pipe, the first stop is passed, and the last run then finds another thing at that spot.
# The gray annotation comes before the red one and after it, above the pipe and below.
GAS_STREET = [40, 40, 40, 40, 40]
SHARED_SPOTS = [
    (15, ("other", "brick"), ("other", "gas main")),
    (15, ("other", "gas main"), ("other", "brick")),
    (25, ("other", "brick"), ("other", "gas main")),
    (25, ("other", "gas main"), ("other", "brick")),
    (15, ("grease", "Below the cafe"), ("roots", "Tap root")),
]

LOOKS = {"ink": {"ink"}, "pale": {"pale"}, "hatched": {"ink", "gray"}, "blue": {"blue"}}


def shade(pixel):
    """What a reader would call this color. The palette can change without upsetting that."""
    red, green, blue = pixel
    if blue > red + 60:
        return "blue"
    if red > green + 60:
        return "red"
    return "ink" if max(pixel) < 60 else "pale" if min(pixel) > 190 else "gray"


def shades(tab, y, left, right):
    return {shade(pixel) for pixel in tab.row(y)[round(left):round(right)]}


def runs_at_shared_spots():
    for start, toward, (at, passed, blocking) in zip("ABCDE", "BCDEF", SHARED_SPOTS, strict=True):
        yield from [(start, toward, at, *passed), (start, toward, 39, "equipment"), (start, toward, at, *blocking)]


def check_bar(tab, bar, length, stretches, margin=1):
    """Reads along the top of a bar, above any words. `margin` is left out at each end of a stretch."""
    for start, end, look in stretches:
        found = shades(tab, bar.top + 2, bar.x_at(start / length) + margin, bar.x_at(end / length) - margin)
        assert found == LOOKS[look], f"{start} to {end} m should be {look}, and has {found}"

    assert "pale" in shades(tab, bar.bottom + 1, bar.left, bar.right), "the ink has no paper to show against"


def check_mark(tab, pipe, bar, side, x, color):
    """The pin touches the pipe at `x`, and a leader runs from it to where the annotation begins."""
    note = tab.box(f"{pipe} .{side} .annotation")
    if side == "above":
        edge, pin_y, leader_y, is_clear = note.left, bar.top - 7, bar.top - 12, note.bottom < bar.top
    else:
        edge, pin_y, leader_y, is_clear = note.right, bar.bottom + 7, bar.bottom + 12, note.top > bar.bottom

    assert abs(edge - x) <= 1 and is_clear, f"the annotation {side} is at {note}, and its spot at {x}"
    assert shades(tab, pin_y, x - 2, x + 2) == {color}, f"there's no {color} pin {side} {x}"
    assert color in shades(tab, leader_y, x - 2, x + 2), f"there's no {color} leader {side} {x}"
    assert shade(tab.color_of(f"{pipe} .{side} b", "color")) == color, f"the label {side} {x} isn't {color}"


def check_ticks(tab, bar, length, pin_at):
    """There's a tick under the pipe every 10 m, and none halfway between them."""
    for at in range(0, length, 5):
        if abs(at - pin_at) > 3:
            x = bar.x_at(at / length)
            has_tick = shades(tab, bar.bottom + 2, x - 2, x + 3) != {"pale"}
            assert has_tick == (at % 10 == 0), f"the ticks are wrong at {at} m"


def check_pipes(tab):
    for number, length in enumerate(MILL_LANE):
        pipe = f".pipes > :nth-child({number + 1})"
        bar = tab.box(f"{pipe} .bar")
        upper, lower = tab.boxes(f"{pipe} .manhole")
        assert abs(upper.right - bar.left) <= 1 and abs(lower.left - bar.right) <= 1, "a manhole is astray"
        check_bar(tab, bar, length, STRETCHES[number])
        check_ticks(tab, bar, length, MARKS[number]["below"][0])
        for side, (at, color) in MARKS[number].items():
            check_mark(tab, pipe, bar, side, bar.x_at(at / length), color)

    for swatch, look in zip(tab.boxes(".key .bar"), ["ink", "hatched", "pale"], strict=True):
        check_bar(tab, swatch, 1, [(0, 1, look)])
    for pin, color in zip(tab.boxes(".key .pointer"), ["red", "gray"], strict=True):
        assert shades(tab, pin.top + 2, pin.x_at(0.5) - 2, pin.x_at(0.5) + 2) == {color}, f"the key has no {color} pin"

    # A printer leaves out backgrounds, which is what ink is, unless it's told not to.
    assert tab.evaluate("""[...document.querySelectorAll('.ink, .twice, .gap, .pin')]
        .every(it => getComputedStyle(it).printColorAdjust == 'exact')"""), "a printout would lose its ink"


def check_whole_street(tab, selector, margin):
    """Reads a street's bars as one, which only agrees if they're in order and to the same scale."""
    bars = tab.boxes(selector)
    street = bars[0]._replace(right=bars[-1].right)
    for number, stretches in enumerate(STRETCHES):
        above = sum(MILL_LANE[:number])
        shifted = [(above + start, above + end, look) for start, end, look in stretches]
        check_bar(tab, street, sum(MILL_LANE), shifted, margin)
    return street


def check_strip(tab):
    street = check_whole_street(tab, ".strip .bar", margin=1)
    bracket, label = tab.box(".bracket"), tab.box(".bracket span")
    assert abs(bracket.left - street.x_at(90 / 150)) <= 1 and abs(bracket.right - street.right) <= 1, bracket
    assert shades(tab, bracket.bottom - 1, bracket.left + 1, bracket.right - 1) == {"red"}, "there's no bracket"
    assert bracket.left <= label.left < label.right <= bracket.right, "the label has left its gap"


def check_mill_lane(tab, address):
    tab.open(address, ".pipes")
    tab.photograph()
    check_pipes(tab)
    check_strip(tab)

    tab.open(f"{app.URL}/streets", "tbody .thumbnail")
    tab.photograph()
    check_whole_street(tab, "tbody tr:first-child .bar", margin=2)

    # The oldest runs are last, and went 10 m down the first pipe and 8 m up it.
    tab.open(f"{address}/runs", "tbody .thumbnail")
    tab.photograph()
    *_, second, first = tab.boxes("tbody .thumbnail")
    check_bar(tab, first, 40, [(0, 10, "ink"), (10, 40, "pale")])
    check_bar(tab, second, 40, [(0, 32, "pale"), (32, 40, "ink")])


def check_preview(tab, address):
    """A run of 20 m from B goes over the 8 m that were seen from there, and into the gap."""
    tab.open(app.run_form(address, "A", "B", start="B"), ".preview .bar")
    tab.type("[name=distance]", "20")
    tab.wait_for(".this-run")
    tab.photograph()
    check_bar(tab, tab.box(".preview .bar"), 40, [(0, 10, "ink"), (10, 20, "pale"), (20, 40, "blue")])


def check_short_gaps(tab, pale, selector, shares=(1, 0, 0.5)):
    """However short a gap is, it shows in its own pipe, and nothing covers it."""
    tab.photograph()
    for bar, share in zip(tab.boxes(selector), shares, strict=True):
        x, row = bar.x_at(share), tab.row(bar.top + 2)
        near = row[round(max(bar.left, x - 4)):round(min(bar.right, x + 4))]
        assert near.count(pale) >= 2, f"the gap at {share} of a pipe is hidden in {selector}: {near}"


def check_long_road(tab, address):
    tab.open(address, ".pipes")
    pale = tab.color_of(".pipes .gap", "backgroundColor")
    check_short_gaps(tab, pale, ".pipes .bar")
    check_short_gaps(tab, pale, ".strip .bar")
    label = tab.box(".bracket span")
    assert label.left <= tab.box(".bracket").left <= label.right, "the label has left its gap"

    tab.open(f"{app.URL}/streets", "tbody .thumbnail")
    check_short_gaps(tab, pale, "tbody tr:last-child .bar")

    # The two oldest runs each stop just short of the far manhole.
    tab.open(f"{address}/runs", "tbody .thumbnail")
    check_short_gaps(tab, pale, "tbody tr:nth-last-child(-n + 2) .thumbnail", [0, 1])

    for (start, toward, distance, _), share in zip(NEAR_MISSES, [1, 0, 0.5, 0.5], strict=True):
        tab.open(app.run_form(address, *sorted([start, toward]), start), ".preview .bar")
        tab.type("[name=distance]", str(distance))
        tab.wait_for(".this-run")
        check_short_gaps(tab, pale, ".preview .bar", [share])


def check_shared_spots(tab, address):
    """Both annotations at a spot can be read, and what was passed doesn't hide what's in the way."""
    tab.open(address, ".pipes")
    tab.photograph()
    for number, (at, _, _) in enumerate(SHARED_SPOTS):
        pipe = f".pipes > :nth-child({number + 1})"
        bar = tab.box(f"{pipe} .bar")
        first, second = tab.boxes(f"{pipe} .annotation:has(q)")
        assert first.bottom <= second.top, f"the annotations of pipe {number + 1} overlap"

        x = bar.x_at(at / 40)
        pin_y, leader_y = (bar.top - 7, bar.top - 12) if at < 20 else (bar.bottom + 7, bar.bottom + 12)
        assert shades(tab, pin_y, x - 2, x + 2) == {"red"}, f"the pin of pipe {number + 1} isn't red"
        assert "red" in shades(tab, leader_y, x - 2, x + 2), f"the leader of pipe {number + 1} isn't red"


def check_corrected(tab, address):
    """Who corrected the street and when is painted on every device, and on paper."""
    tab.open(address, ".corrected")
    tab.photograph()
    for words in [tab.box(".corrected"), tab.box(".corrected time")]:
        assert len(shades(tab, words.top + 10, words.left, words.right)) > 1, "its first line is blank"


with chromium.open_tab() as tab, app.running():
    tab.set_cookies(app.cookies, app.URL)
    plans = [("Mill Lane", MILL_LANE), ("Long Road", LONG_ROAD), ("Gas Lane", GAS_STREET)]
    streets = [app.add_street(name, "ABCDEF", lengths) for name, lengths in plans]
    app.edit(streets[2], lambda plan: plan.update(name="Gas Street"))
    for street, runs in zip(streets, [RUNS, NEAR_MISSES, runs_at_shared_spots()]):
        for run in runs:
            app.log_run(street, *run)

    mill_lane, long_road, gas_street = (f"{app.URL}/streets/{street}" for street in streets)
    for device in DEVICES:
        print(f"Checking {device}.", flush=True)
        tab.set_device(**device)
        check_mill_lane(tab, mill_lane)
        check_long_road(tab, long_road)
        check_preview(tab, mill_lane)
        check_shared_spots(tab, gas_street)
        check_corrected(tab, gas_street)
