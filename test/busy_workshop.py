#!/usr/bin/env python3
"""Runs the built server with a workshop far larger than we expect, and caseworkers who race.

It checks the brief's rule with its own arithmetic, and prints how long each screen's query takes.
"""
import json
import os
import subprocess
import time
import urllib.error
import urllib.request
from concurrent.futures import ThreadPoolExecutor
from datetime import date, timedelta
from http.cookiejar import CookieJar

URL = os.environ["URL"]
GRADES = "cba"
LAPTOPS = 600
BOOKING_ATTEMPTS = 700
browser = urllib.request.build_opener(
    urllib.request.ProxyHandler({}), urllib.request.HTTPCookieProcessor(CookieJar())
)


def call(export, **arguments):
    headers = {"content-type": "application/json", "origin": URL}
    request = urllib.request.Request(f"{URL}/_calls/{export}", json.dumps(arguments).encode(), headers)
    with browser.open(request, timeout=30) as reply:
        return json.load(reply)


def wait_until_ready():
    for _ in range(300):
        try:
            return browser.open(f"{URL}/healthz").close()
        except OSError:
            time.sleep(0.1)
    raise SystemExit("the server didn't start")


def stock_the_workshop(today):
    for i in range(LAPTOPS):
        details = {"model": f"Model {i}", "grade": GRADES[i * i % 7 % 3], "donated_on": str(today)}
        call("laptops/add", details=details, hours_left=0 if i < 40 else 1 + i % 3)

    # These start in two days, so that none of them begins while the script runs.
    for day in range(2, 9):
        for hour in range(1, 21, 4):
            times = {"starts": f"{hour:02}:00", "ends": f"{hour + 4:02}:00"}
            call("shifts/add", day=str(today + timedelta(day)), weeks=8, **times)


def try_booking(today, i):
    terms = {"grade": GRADES[i % 3], "day": str(today + timedelta(1 + i * 11 % 55))}
    try:
        return call("booking/book", terms=terms, family={"name": f"Family {i}"})
    except urllib.error.HTTPError as refusal:
        assert "no longer a laptop" in json.load(refusal)["message"]


def check_everyone_can_be_served(promises):
    """Gives each family, soonest first, the lowest grade that suits it and is ready."""
    laptops = [laptop for laptop in call("laptops/in_stock") if laptop.get("ready_on")]
    laptops.sort(key=lambda laptop: GRADES.index(laptop["grade"]))
    for promise in sorted(promises, key=lambda promise: promise["day"]):
        suitable = GRADES[GRADES.index(promise["grade"]):]
        ready = [it for it in laptops if it["grade"] in suitable and it["ready_on"] <= promise["day"]]
        assert ready, f"no laptop is left for {promise}"
        laptops.remove(ready[0])


def time_the_screens():
    for export in ["overview/get", "booking/offers", "promises/open", "shifts/rota"]:
        start = time.monotonic()
        call(export)
        print(f"{export}: {(time.monotonic() - start) * 1000:.0f} ms")


def run():
    call("account/sign_in", email="admin@example.com", password="a-password")
    today = date.fromisoformat(call("workshop/clock")["today"])
    stock_the_workshop(today)

    with ThreadPoolExecutor(8) as caseworkers:
        replies = list(caseworkers.map(lambda i: try_booking(today, i), range(BOOKING_ATTEMPTS)))
    promises = call("promises/open")
    assert sorted(it["number"] for it in promises) == sorted(filter(None, replies))
    assert len(promises) > LAPTOPS // 2 and all(it["status"] != "at_risk" for it in promises)
    check_everyone_can_be_served(promises)

    for shift in call("shifts/rota")["shifts"][:150:3]:
        call("shifts/cancel", id=shift["id"])
    on_track = [it for it in call("promises/open") if it["status"] != "at_risk"]
    assert 0 < len(on_track) < len(promises)
    check_everyone_can_be_served(on_track)
    print(f"{len(promises)} promises, {len(promises) - len(on_track)} at risk")
    time_the_screens()


settings = {"ADMIN_EMAIL": "admin@example.com", "ADMIN_PASSWORD": "a-password"}
with open("server.log", "w") as log:
    server = subprocess.Popen([os.environ["PROGRAM"]], env=os.environ | settings, stdout=log, stderr=log)
    try:
        wait_until_ready()
        run()
    finally:
        server.terminate()
        server.wait()
