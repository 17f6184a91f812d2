"""Starts the built server for a script, and calls it as its admin."""
import contextlib
import http.cookiejar
import json
import os
import re
import subprocess
import time
import urllib.request
import uuid

URL = os.environ["URL"]
ADMIN = {"email": "admin@example.com", "password": "a-long-password"}

cookies = http.cookiejar.CookieJar()
client = urllib.request.build_opener(
    urllib.request.ProxyHandler({}), urllib.request.HTTPCookieProcessor(cookies)
)


def call(export, **arguments):
    headers = {"Content-Type": "application/json", "Idempotency-Key": str(uuid.uuid4())}
    body = json.dumps(arguments).encode()
    with client.open(urllib.request.Request(f"{URL}/_calls/{export}", body, headers), timeout=60) as reply:
        return json.load(reply)


def plan(name, manholes, lengths):
    """The manholes go from the top down, and any beyond the last pipe are left out."""
    legs = [{"id": n, "length": length, "manhole": manholes[n + 1]} for n, length in enumerate(lengths)]
    return {"name": name, "top_manhole": manholes[0], "legs": legs}


def add_street(name, manholes, lengths):
    """Returns its id."""
    return call("streets/add", typed=plan(name, manholes, lengths))


def correct(street, before, after):
    call("streets/correct", id=street, change={"was": before, "now": after})


def edit(street, change):
    """Saves what the function `change` does to the street's plan."""
    before, after = (call("streets/plan_of", id=street) for _ in range(2))
    change(after)
    correct(street, before, after)


def log_run(street, start, toward, distance, stop, note=None, **more):
    report = {"from": start, "toward": toward, "distance": distance, "stop": stop}
    call("runs/log", street_id=street, report=report | ({"note": note} if note else {}), **more)


def run_form(summary_address, upper, lower, start, version=0):
    """The address of the run form, as the summary links to it."""
    return f"{summary_address}/new-run?pipe={upper} to {lower}.{len(upper.encode())}.{version}&from={start}"


def mailed_codes():
    with open("server.log") as log:
        return re.findall(r"/reset#([\w.-]+)", log.read())


def become_new_admin(name, email):
    """Invites them, and follows the link in their mail. Later calls are theirs."""
    earlier = mailed_codes()
    call("people/invite", name=name, email=email, role="admin")
    deadline = time.monotonic() + 30
    while mailed_codes() == earlier:
        assert time.monotonic() < deadline, "no invitation was mailed"
        time.sleep(0.05)
    call("reset/set_password", code=mailed_codes()[-1], password=ADMIN["password"])
    call("account/sign_in", email=email, password=ADMIN["password"])


def wait_until_serving():
    for _ in range(300):
        try:
            return client.open(f"{URL}/healthz", timeout=5).close()
        except OSError:
            time.sleep(0.1)
    raise SystemExit("the server didn't start")


@contextlib.contextmanager
def running():
    settings = {"ADMIN_EMAIL": ADMIN["email"], "ADMIN_PASSWORD": ADMIN["password"], "SMTP": "log"}
    with open("server.log", "w") as log:
        server = subprocess.Popen([os.environ["PROGRAM"]], env=os.environ | settings, stdout=log, stderr=log)
        try:
            wait_until_serving()
            call("account/sign_in", **ADMIN)
            yield
        finally:
            server.terminate()
            server.wait()
