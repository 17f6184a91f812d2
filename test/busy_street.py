#!/usr/bin/env python3
"""Gives the built server the largest street that it allows, has eight connections log 4,000 runs
in it at once and strike out half, and checks the summary against painting the rest onto their pipes.
Then it replaces every pipe of such a street 500 times, and reads the list of corrections. Last,
it splits a pipe that has 4,000 runs into 50, and renames every manhole. It does that again
with runs that got through and read short."""
import random
import time
from concurrent.futures import ThreadPoolExecutor

import app
from app import call

PIPES, TENTHS, RUNS, CORRECTIONS = 50, 10_000, 4_000, 500


def log_run(street, pipe, is_down, tenths, stop="roots"):
    ends = [f"MH{pipe}", f"MH{pipe + 1}"]
    start, toward = ends if is_down else reversed(ends)
    app.log_run(street, start, toward, tenths / 10, stop, "n" * 300)


def painted_tenths(runs, pipe):
    seen = set()
    for _, is_down, tenths in (run for run in runs if run[0] == pipe):
        seen.update(range(tenths) if is_down else range(TENTHS - tenths, TENTHS))
    return len(seen)


def largest_plan(name, prefix):
    return app.plan(name, [f"{prefix}{n}" for n in range(PIPES + 1)], [TENTHS / 10] * PIPES)


def check_busy_street():
    street = call("streets/add", typed=largest_plan("Long Road", "MH"))

    # These reach just over halfway at most, so some pipes' runs meet and some don't.
    dice = random.Random(1)
    runs = [(dice.randrange(PIPES), dice.random() < 0.5, dice.randrange(5_100)) for _ in range(RUNS)]
    with ThreadPoolExecutor(8) as pool:
        list(pool.map(lambda run: log_run(street, *run), runs))
        struck = [run["id"] for run in call("runs/list", street_id=street) if round(run["report"]["distance"] * 10) % 2]
        list(pool.map(lambda id: call("runs/strike_out", street_id=street, id=id, reason="r" * 300), struck))

    counted = [run for run in runs if run[2] % 2 == 0]
    began = time.monotonic()
    pipes = call("surveys/of_street", id=street)["pipes"]
    print(f"The summary of {RUNS} runs took {time.monotonic() - began:.3f} s.")

    assert len(pipes) == PIPES and len(call("runs/list", street_id=street)) == RUNS
    for number, pipe in enumerate(pipes):
        reaches = pipe["coverage"]["upper_reach"] + pipe["coverage"]["lower_reach"]
        assert min(TENTHS, round(reaches * 10)) == painted_tenths(counted, number), number


def check_much_corrected_street():
    plans = [largest_plan(f"Road {number}", f"Manhole {number:04}-") for number in range(CORRECTIONS + 1)]
    street = call("streets/add", typed=plans[0])
    for before, after in zip(plans, plans[1:]):
        app.correct(street, before, after)

    began = time.monotonic()
    listed = call("corrections/list", street_id=street)
    print(f"The list of {CORRECTIONS} corrections took {time.monotonic() - began:.3f} s.")
    assert [len(entry["changes"]) for entry in listed] == [1 + 2 * PIPES] * CORRECTIONS


def pins_and_gap(street):
    """Each pin's spot along the street and its color, and how many tenths are unseen."""
    top, pins, unseen = 0, set(), 0
    for pipe in call("surveys/of_street", id=street)["pipes"]:
        covered = pipe["coverage"]
        length = round(covered["pipe"]["length"] * 10)
        pins |= {(top + round(mark["at"] * 10), mark["is_passed"]) for mark in pipe["marks"]}
        unseen += max(0, length - round((covered.get("upper_reach", 0) + covered.get("lower_reach", 0)) * 10))
        top += length
    return pins, unseen


def check_much_split_street(name, runs):
    street = app.add_street(f"{name} Road", ["MH0", "MH1"], [TENTHS / 10])
    with ThreadPoolExecutor(8) as pool:
        list(pool.map(lambda run: log_run(street, *run), runs))

    before, began = pins_and_gap(street), time.monotonic()
    for number in range(1, PIPES):
        last = call("manholes/choices", street_id=street)["pipes"][-1]
        call("manholes/put_in", street_id=street, **last, name=f"N{number}", distance=20, **{"from": last["pipe"]["upper"]})
    for number, old in enumerate(call("manholes/choices", street_id=street)["manholes"]):
        call("manholes/rename", street_id=street, manhole=old["name"], version=old["version"], name=f"R{number}")
    print(f"Putting in {PIPES - 1} manholes and renaming {PIPES + 1} took {time.monotonic() - began:.3f} s.")

    plan = call("streets/plan_of", id=street)
    began = time.monotonic()
    app.correct(street, plan, plan | {"name": f"{name} Way"})
    assert pins_and_gap(street) == before and len(plan["legs"]) == PIPES
    print(f"An edit and the summary then took {time.monotonic() - began:.3f} s.")
    return before


with app.running():
    check_busy_street()
    check_much_corrected_street()

    # Later runs go less far, so that many pins stay red, and every hundredth is at a new manhole.
    check_much_split_street("Split", [(0, number % 3 == 0, (RUNS - number) * 2) for number in range(RUNS)])
    short_readings = [(0, True, TENTHS - 1 - number % 10, "far_manhole") for number in range(RUNS)]
    assert check_much_split_street("Clear", short_readings) == (set(), 0)
