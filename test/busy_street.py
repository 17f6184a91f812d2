#!/usr/bin/env python3
"""Gives the built server the largest street that it allows, has eight connections log 4,000 runs
in it at once, and checks the summary against painting each run onto its pipe."""
import json
import os
import random
import subprocess
import time
import urllib.request
import uuid
from concurrent.futures import ThreadPoolExecutor

URL = os.environ["URL"]
PIPES, TENTHS, RUNS = 50, 10_000, 4_000
ADMIN = {"email": "admin@example.com", "password": "a-long-password"}

browser = urllib.request.build_opener(
    urllib.request.ProxyHandler({}), urllib.request.HTTPCookieProcessor()
)


def call(export, **arguments):
    headers = {"Content-Type": "application/json", "Idempotency-Key": str(uuid.uuid4())}
    body = json.dumps(arguments).encode()
    with browser.open(urllib.request.Request(f"{URL}/_calls/{export}", body, headers), timeout=60) as reply:
        return json.load(reply)


def wait_until_serving():
    for _ in range(300):
        try:
            return browser.open(f"{URL}/healthz", timeout=5).close()
        except OSError:
            time.sleep(0.1)
    raise SystemExit("the server didn't start")


def log_run(street, pipe, is_down, tenths):
    ends = [f"MH{pipe}", f"MH{pipe + 1}"]
    start, toward = ends if is_down else reversed(ends)
    report = {"from": start, "toward": toward, "distance": tenths / 10, "stop": "roots", "note": "n" * 300}
    call("runs/log", street_id=street, report=report)


def painted_tenths(runs, pipe):
    seen = set()
    for _, is_down, tenths in (run for run in runs if run[0] == pipe):
        seen.update(range(tenths) if is_down else range(TENTHS - tenths, TENTHS))
    return len(seen)


def check_busy_street():
    call("account/sign_in", **ADMIN)
    legs = [{"id": n, "length": TENTHS / 10, "manhole": f"MH{n + 1}"} for n in range(PIPES)]
    street = call("streets/add", typed={"name": "Long Road", "top_manhole": "MH0", "legs": legs})

    # These reach just over halfway at most, so some pipes' runs meet and some don't.
    dice = random.Random(1)
    runs = [(dice.randrange(PIPES), dice.random() < 0.5, dice.randrange(5_100)) for _ in range(RUNS)]
    with ThreadPoolExecutor(8) as pool:
        list(pool.map(lambda run: log_run(street, *run), runs))

    began = time.monotonic()
    pipes = call("surveys/of_street", id=street)["pipes"]
    print(f"The summary of {RUNS} runs took {time.monotonic() - began:.3f} s.")

    assert len(pipes) == PIPES and len(call("runs/list", street_id=street)) == RUNS
    for number, pipe in enumerate(pipes):
        reaches = pipe["coverage"]["upper_reach"] + pipe["coverage"]["lower_reach"]
        assert min(TENTHS, round(reaches * 10)) == painted_tenths(runs, number), number


settings = {"ADMIN_EMAIL": ADMIN["email"], "ADMIN_PASSWORD": ADMIN["password"]}
with open("server.log", "w") as log:
    server = subprocess.Popen([os.environ["PROGRAM"]], env=os.environ | settings, stdout=log, stderr=log)
    try:
        wait_until_serving()
        check_busy_street()
    finally:
        server.terminate()
        server.wait()
