#!/usr/bin/env python3
"""One volunteer enters over 40,000 shifts and two more enter thousands, all in a few seconds.

Every screen still has to answer, and a coordinator has to be warned and able to disable them.
"""
import json
import os
import re
import subprocess
import time
import urllib.request
from datetime import date, timedelta
from http.cookiejar import CookieJar
from itertools import accumulate, product

URL = os.environ["URL"]
PASSWORD = "a-password"
MAX_SECONDS = 10  # far more than any call needs, to allow for a slow machine


def new_browser():
    return urllib.request.build_opener(
        urllib.request.ProxyHandler({}), urllib.request.HTTPCookieProcessor(CookieJar())
    )


def call(browser, export, **arguments):
    headers = {"content-type": "application/json", "origin": URL}
    request = urllib.request.Request(f"{URL}/_calls/{export}", json.dumps(arguments).encode(), headers)
    with browser.open(request, timeout=60) as reply:
        return json.load(reply)


def wait_for_log(pattern, offset=0):
    for _ in range(300):
        with open("flooded.log") as log:
            log.seek(offset)
            if found := re.findall(pattern, log.read()):
                return found[0]
        time.sleep(0.1)
    raise SystemExit(f"the server never logged {pattern}")


def signed_in(name):
    browser = new_browser()
    call(browser, "account/sign_in", email=f"{name}@example.com", password=PASSWORD)
    return browser


def invited(admin, name):
    logged_so_far = os.path.getsize("flooded.log")
    call(admin, "people/invite", name=name, email=f"{name}@example.com", role="volunteer")
    code = wait_for_log(r"reset#([\w.-]+)[^\w.-]", logged_so_far)
    call(new_browser(), "reset/set_password", code=code, password=PASSWORD)
    return signed_in(name), next(it["id"] for it in call(admin, "people/list") if it["name"] == name)


def add_shifts(volunteer, day, starts, ends):
    """Adds a shift in each of twelve weeks. The times are in seconds from midnight."""
    starts, ends = (time.strftime("%H:%M:%S", time.gmtime(it)) for it in (starts, ends))
    call(volunteer, "shifts/add", day=str(day), starts=starts, ends=ends, weeks=12)


# Each of these gives one day's shifts, as their lengths in seconds.
FLOODS = {
    "ann": [60] * 480,
    "bo": [60 * minutes for minutes in range(1, 53)],
    "cy": [1] * 220,
}

SCREENS = ["overview/get", "booking/offers", "promises/open", "laptops/in_stock", "shifts/rota"]


def promptly(browser, export, **arguments):
    start = time.monotonic()
    reply = call(browser, export, **arguments)
    seconds = time.monotonic() - start
    print(f"{export}: {seconds * 1000:.0f} ms")
    assert seconds < MAX_SECONDS, f"{export} took {seconds:.0f} s"
    return reply


def promise_some_laptops(admin, today):
    for i in range(90):
        details = {"model": f"Model {i}", "grade": "cba"[i % 3], "donated_on": str(today)}
        call(admin, "laptops/add", details=details, hours_left=10)
    for i in range(60):
        offer = call(admin, "booking/offers")["by_grade"][i % 3]
        terms = {"grade": offer["grade"], "day": offer["days"][0]}
        call(admin, "booking/book", terms=terms, family={"name": f"Family {i}"})


def damage(admin):
    """Returns the canceled shifts and the promises at risk."""
    shifts = {it["id"] for it in call(admin, "shifts/rota")["shifts"] if it["is_canceled"]}
    return shifts, {it["number"] for it in call(admin, "promises/open") if it["status"] == "at_risk"}


def disable_as_warned(admin, its_id):
    warning = promptly(admin, "people/loss_if_disabled", id=its_id)
    assert promptly(admin, "people/loss_if_made", id=its_id, role="caseworker") == warning
    before = damage(admin)
    promptly(admin, "people/set_disabled", id=its_id, is_disabled=True)
    shifts, promises = (len(now - was) for now, was in zip(damage(admin), before))
    assert warning == {"shifts": shifts, "promises": promises}, warning


def run():
    admin = signed_in("admin")
    today = date.fromisoformat(call(admin, "workshop/clock")["today"])
    ids = []
    for name, lengths in FLOODS.items():
        volunteer, its_id = invited(admin, name)
        ids.append(its_id)

        # These start in two days, so that none of them begins while the script runs.
        for day, (ends, length) in product(range(2, 9), zip(accumulate(lengths), lengths)):
            add_shifts(volunteer, today + timedelta(day), ends - length, ends)
    promise_some_laptops(admin, today)

    for its_id in ids:
        for export in SCREENS:
            promptly(admin, export)
        disable_as_warned(admin, its_id)

    assert all(it["is_canceled"] for it in promptly(admin, "shifts/rota")["shifts"])
    assert all(it["status"] == "at_risk" and it["cause"] for it in promptly(admin, "promises/open"))


settings = {"ADMIN_EMAIL": "admin@example.com", "ADMIN_PASSWORD": PASSWORD, "SMTP": "log"}
with open("flooded.log", "w") as log:
    server = subprocess.Popen([os.environ["PROGRAM"]], env=os.environ | settings, stdout=log, stderr=log)
    try:
        wait_for_log("listening")
        run()
    finally:
        server.terminate()
        server.wait()
