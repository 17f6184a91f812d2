#!/usr/bin/env python3
"""Starts the built server on earlier_data/, which holds what today's rules no longer allow. The
release at dac70f1 wrote it, with app.py's admin:
- The sample street, with MH7 renamed to "MH6" and U+2800.
- "Tanners Row" and U+2800, which is A, 10 m, and a manhole called just U+3164.
- An account called "Ann" and U+FFFC.
- Short Lane, which was A, 40 m, B, 30 m, C. Runs from A to B and from B to C were withdrawn, and
  then C was edited away.
- Back Lane, which is the same, but was then edited to C, 20 m, A, 40 m, B. A run from that C to A
  was withdrawn too."""
import json
import os
import shutil
import urllib.error

import app
from app import edit


def street_called(name):
    [found] = [it["id"] for it in app.call("surveys/list") if it["survey"]["street"] == name]
    return found


def rename(street, manhole, name):
    [chosen] = [it for it in app.call("manholes/choices", street_id=street)["manholes"] if it["name"] == manhole]
    app.call("manholes/rename", street_id=street, manhole=manhole, version=chosen["version"], name=name)


def spans(street):
    """Where the log has each run, in meters from the top of the street."""
    listed = [it.get("span") for it in app.call("runs/list", street_id=street)]
    return [span and (float(span["start"]), float(span["goal"])) for span in listed]


def check_manholes_stay_gone():
    short_lane, back_lane = street_called("Short Lane"), street_called("Back Lane")
    edit(short_lane, lambda plan: plan["legs"].append({"id": 9, "length": 30, "manhole": "C"}))
    assert spans(short_lane) == [(0, 40), None], spans(short_lane)

    assert spans(back_lane) == [(20, 60), None, (0, 20)], spans(back_lane)
    rename(back_lane, "C", "Q")
    rename(back_lane, "A", "C")
    assert spans(back_lane) == [(20, 60), None, (0, 20)], spans(back_lane)


def refusal(action, *arguments, **named):
    try:
        action(*arguments, **named)
    except urllib.error.HTTPError as reply:
        return json.load(reply)["message"]
    return ""


def unseen(street):
    pipes = [it["coverage"] for it in app.call("surveys/of_street", id=street)["pipes"]]
    gaps = [float(it["pipe"]["length"]) - float(it.get("upper_reach") or 0) - float(it.get("lower_reach") or 0) for it in pipes]
    return round(sum(max(0, gap) for gap in gaps), 1)


def check_saved_names_stay():
    sample, twin = street_called("Tanners Row"), street_called("Tanners Row\u2800")
    assert unseen(sample) == 85
    edit(sample, lambda plan: plan["legs"][5].update(length=28))
    assert unseen(sample) == 85.5
    edit(twin, lambda plan: plan["legs"][0].update(length=11))
    rename(sample, "MH1", "MH0")
    pipe = {"upper": "MH6", "lower": "MH6\u2800", "length": 28}
    app.call("manholes/put_in", street_id=sample, pipe=pipe, version=1, name="X", distance=5, **{"from": "MH6"})

    # A new name still can't be their twin, and theirs can't be given to another.
    rename(sample, "MH6", "MH5A")
    assert "Another manhole" in refusal(rename, sample, "MH5A", "MH6")
    assert "Two manholes" in refusal(edit, sample, lambda plan: plan["legs"][5].update(manhole="MH6"))
    assert "Two manholes" in refusal(edit, twin, lambda plan: plan.update(top_manhole="\u3164"))
    assert "invisible" in refusal(edit, twin, lambda plan: plan.update(name="\u3164"))
    assert "Another crew" in refusal(app.call, "people/invite", name="Ann", email="twin@example.com", role="crew")

    rename(sample, "MH6\u2800", "MH7")
    assert app.call("streets/plan_of", id=sample)["legs"][-1]["manhole"] == "MH7"


shutil.copytree(os.path.join(os.path.dirname(__file__), "earlier_data"), "data")
with app.running():
    check_manholes_stay_gone()
    check_saved_names_stay()
