#!/usr/bin/env python3
"""Opens each screen of the built app in Chromium, with the widest text that it allows in every name
and note, and checks that it fits the window. The scenes have no layout, so they can't tell."""
import app
import chromium

# These are phones, each side of the widths at which the layout changes, and a desktop.
WIDTHS = [320, 390, 640, 641, 895, 896, 1200]

# Each pair names two manholes, and its first fills everything else. The last are the widest letters.
LETTERS = ["WM", "\u2e3b\ufdfd"]

# Returns what sticks out of the window. A table may scroll in a box of its own, but not on a phone.
OVERFLOW = """(() => {
    const width = document.documentElement.clientWidth, excess = document.documentElement.scrollWidth - width
    const outside = [...document.querySelectorAll('.manhole, .annotation, select, input, textarea, button, dialog, time, q')]
        .filter(it => width <= 640 || !it.closest('table'))
        .filter(it => it.getBoundingClientRect().left < 0 || it.getBoundingClientRect().right > width)
    const spilling = [...document.querySelectorAll('dialog')].filter(it => it.scrollWidth > it.clientWidth)
    return [...excess > 0 ? [`${excess} px`] : [], ...new Set([...outside, ...spilling].map(it => it.className || it.localName))]
})()"""


def overflows(tab, screen):
    for width in WIDTHS:
        tab.set_device(width)
        tab.evaluate("new Promise(done => requestAnimationFrame(() => requestAnimationFrame(done)))")
        if found := tab.evaluate(OVERFLOW):
            yield f"{screen} at {width} px: {', '.join(found)}"


def visit_screens(tab, street, upper, lower, words):
    """Brings up each screen in turn, and yields its name."""
    for screen, path, selector in [
        ("the summary", street, ".pipes"),
        ("the list of streets", "/streets", "tbody .thumbnail"),
        ("the list of people", "/people", ".list"),
        ("the account", "/account", "form"),
        ("the form for a new street", "/new-street", ".leg"),
        ("the forms for manholes", f"{street}/manholes", "select"),
        ("a pipe that has changed", f"{street}/new-run?pipe=gone", "form .alert"),
        ("the blank run form", f"{street}/new-run", ".preview"),
        ("the run form", app.run_form(street, upper, lower, lower, version=1), ".preview .manhole"),
    ]:
        tab.open(app.URL + path, selector)
        yield screen

    tab.type("[name=distance]", "38.9")
    tab.click("[value=far_manhole]")
    tab.click("form .primary", ".field-error")
    yield "a refused run"

    tab.type("[name=note]", words)
    tab.open(app.URL + app.run_form(street, upper, lower, upper, version=1), "form .alert")
    yield "a run that was typed for another manhole"

    tab.open(f"{app.URL}{street}/runs", "tbody .thumbnail")
    tab.click("[aria-label='Strike out run 2']", "dialog[open]")
    yield "striking out"
    tab.type("[name=reason]", words)
    tab.click("dialog .danger", "tbody .by")
    yield "the log"
    tab.click("[aria-label='Withdraw run 1']", "dialog[open]")
    yield "withdrawing"

    tab.open(f"{app.URL}{street}/edit", ".leg")
    tab.type(".leg [inputmode=decimal]", "1")
    tab.click("form .primary", ".form-error")
    yield "a refused correction"
    tab.click(".delete", "dialog[open]")
    yield "deleting"

    tab.open(f"{app.URL}{street}/manholes", "select")
    tab.choose("[name=pipe]", 1)
    tab.wait_for("[name=from] input")
    tab.click("[name=from] input")
    tab.type("[name=name]", upper[:8] + lower[:8])
    tab.type("[name=distance]", "40")
    tab.click("form .primary", ".field-error")
    yield "a refused manhole"
    tab.type("[name=distance]", "10")
    tab.click("form .primary", "#pipe-2")
    yield "the summary of a split pipe"
    tab.open(f"{app.URL}{street}/runs", "tbody .thumbnail")
    yield "the log of a split pipe"


def check_screens(tab, number, letter, other_letter):
    upper, lower, words = letter * 16, other_letter * 16, letter * 300
    app.become_new_admin(words[:100], f"{'w' * 60}{number}@example.com")
    tab.set_cookies(app.cookies, app.URL)
    street = app.add_street(words[:59], [upper[:15], lower], [40])
    app.edit(street, lambda plan: plan.update(name=words[:60], top_manhole=upper))
    for start, toward in [(upper, lower), (lower, upper)]:
        app.log_run(street, start, toward, 15, "other", words, version=1)
    for screen in visit_screens(tab, f"/streets/{street}", upper, lower, words):
        yield from overflows(tab, f"With {letter}, {screen}")


with chromium.open_tab() as tab, app.running():
    found = [line for number, pair in enumerate(LETTERS) for line in check_screens(tab, number, *pair)]
    assert not found, "\n".join(["these stick out of the window:", *found])
