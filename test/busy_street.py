#!/usr/bin/env python3
"""Gives the built server the largest street that it allows, has eight connections log 4,000 runs
in it at once, and checks the summary against painting each run onto its pipe."""
import random
import time
from concurrent.futures import ThreadPoolExecutor

import app
from app import call

PIPES, TENTHS, RUNS = 50, 10_000, 4_000


def log_run(street, pipe, is_down, tenths):
    ends = [f"MH{pipe}", f"MH{pipe + 1}"]
    start, toward = ends if is_down else reversed(ends)
    report = {"from": start, "toward": toward, "distance": tenths / 10, "stop": "roots", "note": "n" * 300}
    call("runs/log", street_id=street, report=report)


def painted_tenths(runs, pipe):
    seen = set()
    for _, is_down, tenths in (run for run in runs if run[0] == pipe):
        seen.update(range(tenths) if is_down else range(TENTHS - tenths, TENTHS))
    return len(seen)


def check_busy_street():
    legs = [{"id": n, "length": TENTHS / 10, "manhole": f"MH{n + 1}"} for n in range(PIPES)]
    street = call("streets/add", typed={"name": "Long Road", "top_manhole": "MH0", "legs": legs})

    # These reach just over halfway at most, so some pipes' runs meet and some don't.
    dice = random.Random(1)
    runs = [(dice.randrange(PIPES), dice.random() < 0.5, dice.randrange(5_100)) for _ in range(RUNS)]
    with ThreadPoolExecutor(8) as pool:
        list(pool.map(lambda run: log_run(street, *run), runs))

    began = time.monotonic()
    pipes = call("surveys/of_street", id=street)["pipes"]
    print(f"The summary of {RUNS} runs took {time.monotonic() - began:.3f} s.")

    assert len(pipes) == PIPES and len(call("runs/list", street_id=street)) == RUNS
    for number, pipe in enumerate(pipes):
        reaches = pipe["coverage"]["upper_reach"] + pipe["coverage"]["lower_reach"]
        assert min(TENTHS, round(reaches * 10)) == painted_tenths(runs, number), number


with app.running():
    check_busy_street()
